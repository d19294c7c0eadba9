// Finds the place with the lowest score, in a row whose scores keep changing.

const no_entry = u64.max_value()

// There are fewer than 2^32 blocks, so no entry is mistaken for `no_entry`.
pub type Place = Int where 0 <= it < 0xffff_ffff

pub type Tournament {
  // A binary tree whose root is at 1, and whose second half is the places. An entry is a score
  // followed by its place, and each node has the lesser of its children's.
  nodes: List<u64>,
}

// The first `places` places get these scores, and the rest have none.
pub fn Tournament.new(places: Size, score_at: fn(Place) -> u32) -> Tournament {
  var leaves = 1
  while leaves < places { leaves *= 2 }
  var nodes = List.filled(2 * leaves, no_entry)
  for place in 0..places { nodes[leaves + place] = entry(place, score_at(place)) }
  play_all(edit nodes)
  Tournament { nodes }
}

// Returns the first of the places that have the lowest score.
pub fn Tournament.winner(self) -> Size? {
  if @nodes[1] == no_entry { none } else { Size(@nodes[1] & 0xffff_ffff) }
}

pub fn Tournament.set(edit self, place: Place, score: u32?) {
  while place >= @nodes.size / 2 { @double() }
  var node = @nodes.size / 2 + place
  var least = if score is some(given) { entry(place, given) } else { no_entry }
  while node > 0 and @nodes[node] != least {
    @nodes[node] = least
    least = min(least, @nodes[node ^ 1])
    node >>= 1
  }
}

fn Tournament.double(edit self) {
  leaves = @nodes.size / 2
  @nodes.grow_to(4 * leaves, no_entry)
  @nodes.copy_items(leaves, 2 * leaves, leaves)
  play_all(edit @nodes)
}

fn entry(place: Place, score: u32) -> u64 { (u64(score) << 32) | u64(place) }

fn play_all(edit nodes: [u64]) {
  for node in reverse 1..nodes.size / 2 { nodes[node] = min(nodes[2 * node], nodes[2 * node + 1]) }
}
