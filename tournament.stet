// Finds the place with the lowest score, in a row whose scores keep changing.

const no_entry = u64.max_value()

// There are fewer than 2^32 blocks, so no entry is mistaken for `no_entry`.
pub type Place = Int where 0 <= it < 0xffff_ffff

pub type Tournament {
  // A binary tree whose root is at 1, and whose second half is the places. An entry is a score
  // followed by its place, and each node has the lesser of its children's.
  nodes: List<u64>,
}
  claim @nodes.size >= 2 and @nodes.size % 2 == 0
  claim every node in 1..@nodes.size / 2 { is_played(@nodes, node) }
  claim every place in 0..@nodes.size / 2 { is_entry_for(@nodes[@nodes.size / 2 + place], place) }

spec fn is_played(nodes: [u64], node: Int) -> Bool {
  0 < node
    and 2 * node + 1 < nodes.size
    and nodes[node] == min(nodes[2 * node], nodes[2 * node + 1])
}

spec fn is_entry_for(leaf: u64, place: Int) -> Bool {
  leaf == no_entry or leaf % (1 << 32) == place
}

spec fn leaf_at(nodes: [u64], place: Int) -> u64 {
  if 0 <= place < nodes.size / 2 { nodes[nodes.size / 2 + place] } else { no_entry }
}

pub spec fn Tournament.score(self, place: Int) -> Int? {
  leaf = leaf_at(@nodes, place)
  if leaf == no_entry { none } else { leaf / (1 << 32) }
}

// The first `places` places get these scores, and the rest have none.
pub fn Tournament.new(places: Size, score_at: fn(Place) -> u32) -> Tournament {
  require places <= 0xffff_ffff
  claim every place in 0..places { result.score(place) == Int(score_at(place)) }
  claim every place: Size { place < places or result.score(place) is none }

  var leaves = 1
  while leaves < places { leaves *= 2 }
  var nodes = List.filled(2 * leaves, no_entry)
  for place in 0..places {
    invariant every done in 0..place { nodes[leaves + done] == entry(done, score_at(done)) }

    nodes[leaves + place] = entry(place, score_at(place))
  }

  play_all(edit nodes)
  Tournament { nodes }
}

// Returns the first of the places that have the lowest score.
pub fn Tournament.winner(self) -> Size? {
  claim if result is some(best) { @score(best) is not none }
  claim every place: Size {
    if @score(place) is some(score) {
      result is some(best)
        and @score(best) is some(lowest)
        and (lowest < score or (lowest == score and best <= place))
    }
  }

  proof it_comes_from_a_leaf(self, 1)
  prove every place in 0..@nodes.size / 2 { @nodes[1] <= leaf_at(@nodes, place) } by {
    the_root_is_least(self, @nodes.size / 2 + place)
  }

  if @nodes[1] == no_entry { none } else { Size(@nodes[1] & 0xffff_ffff) }
}

pub fn Tournament.set(edit self, place: Place, score: u32?) {
  claim @score(place) == if score is some(given) { some(Int(given)) } else { none }
  claim every other: Size { other == place or @score(other) == (old self).score(other) }

  while place >= @nodes.size / 2 {
    // Doubling changes no score.
    invariant every other: Size { leaf_at(@nodes, other) == leaf_at(old @nodes, other) }

    @double()
  }

  var node = @nodes.size / 2 + place
  var least = if score is some(given) { entry(place, given) } else { no_entry }
  spec leaves = @nodes.size / 2
  spec leaf = least
  while node > 0 and @nodes[node] != least {
    invariant if node >= leaves { node == leaves + place and least == leaf }
    invariant if node < leaves { @nodes[leaves + place] == leaf }
    invariant if 0 < node < leaves { least == min(@nodes[2 * node], @nodes[2 * node + 1]) }
    invariant every other in 1..leaves { other == node or is_played(@nodes, other) }

    @nodes[node] = least
    least = min(least, @nodes[node ^ 1])
    node >>= 1
  }
}

fn Tournament.double(edit self) {
  claim every place: Size { leaf_at(@nodes, place) == leaf_at(old @nodes, place) }

  leaves = @nodes.size / 2
  @nodes.grow_to(4 * leaves, no_entry)
  @nodes.copy_items(leaves, 2 * leaves, leaves)
  play_all(edit @nodes)
}

fn entry(place: Place, score: u32) -> u64 {
  claim result == score * (1 << 32) + place

  (u64(score) << 32) | u64(place)
}

fn play_all(edit nodes: [u64]) {
  claim every node in 1..nodes.size / 2 { is_played(nodes, node) }
  claim every leaf in nodes.size / 2..nodes.size { nodes[leaf] == (old nodes)[leaf] }

  for node in reverse 1..nodes.size / 2 { nodes[node] = min(nodes[2 * node], nodes[2 * node + 1]) }
}

proof fn the_root_is_least(tree: Tournament, node: Int) {
  require 1 <= node < tree.nodes.size
  decreases node
  claim tree.nodes[1] <= tree.nodes[node]

  if node > 1 { the_root_is_least(tree, node / 2) }
}

proof fn it_comes_from_a_leaf(tree: Tournament, node: Int) {
  require 1 <= node < tree.nodes.size
  decreases tree.nodes.size - node
  claim tree.nodes[node] == no_entry
    or tree.nodes[node] == leaf_at(tree.nodes, tree.nodes[node] % (1 << 32))

  if node < tree.nodes.size / 2 {
    it_comes_from_a_leaf(tree, 2 * node)
    it_comes_from_a_leaf(tree, 2 * node + 1)
  }
}
