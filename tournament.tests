type NearPlace = Int where 0 <= it < 20
type Score = Int where 0 <= it < 4

test "the winner is the first place with the lowest score" (
  first_scores: List<Score>,
  steps: List<(NearPlace, Score?)>,
) {
  var tournament = Tournament(first_scores.size, place => u32(first_scores[place]))
  var scores = first_scores.map(score => some(score))
  scores.grow_by(20, none)
  for (place, score) in steps {
    tournament.set(place, score.map(given => u32(given)))
    scores[place] = score
    lowest = scores.filter_map(each_score => each_score).min()
    expect tournament.winner() == if lowest is none { none } else { scores.find(lowest) }
  }
}

expect Tournament(0, _ => 0).winner() is none
expect Tournament(3, _ => u32.max_value()).winner() == 0
