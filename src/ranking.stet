// Stars and places. Both go by how far a pupil was over their own best, and never by their total,
// which would favor large hands.

pub const most_stars = 10

pub fn stars(over_best: Int) -> Int {
  require over_best >= 0
  claim 1 <= result <= 10
  claim (result == 10) == (over_best == 0)
  claim if over_best < 10 { result == 10 - over_best }

  max(most_stars - over_best, 1)
}

// The place of `score` among `scores`, where more is better. Ties share a place, as in 1, 1, 3.
pub fn place(score: Int, scores: [Int]) -> Int {
  claim (result == 1) == (every other in scores { other <= score })

  1 + scores.count(other => other > score)
}

pub proof fn coming_closer_never_earns_less(closer: Int, further: Int) {
  require 0 <= closer <= further
  claim stars(closer) >= stars(further)
}

pub proof fn a_better_score_has_a_better_place(better: Int, worse: Int, scores: [Int]) {
  require better > worse and scores.has(better)
  claim place(better, scores) < place(worse, scores)
}

expect [0, 1, 8, 9, 10, 500].map(over_best => stars(over_best)) == [10, 9, 2, 1, 1, 1]
expect [7, 9, 9, 2].map(score => place(score, [7, 9, 9, 2])) == [3, 1, 1, 4]
