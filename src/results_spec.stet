// What a finished day has to show, as NOTES.md gives it. These are only for proofs, and are kept
// apart from the code that they check.
import time { Date }
import ../share/reach { Finger }
import ./results { Placing, Review }
import ./scoring { Exercise }
import ./scoring_spec { cost_of, is_fingering_of, leaves_breaks_free }
import ./state { State }

pub spec fn stars_for(over_best: Int) -> Int {
  if over_best >= 9 { 1 } else { 10 - over_best }
}

pub spec fn is_board(db: State, date: Date, board: [Placing]) -> Bool {
  lists_each_result(db, date, board) and is_placed(board)
}

// Everyone with a result that day is listed once, with their own figures, and nobody else is.
pub spec fn lists_each_result(db: State, date: Date, board: [Placing]) -> Bool {
  board.size == db.results.count_under(date)
    and (every placing in board { has_own_figures(db, date, placing) })
    and every id: Text {
      if db.results.row((date, id)) is not none {
        any placing in board { placing.pupil_id == id }
      }
    }
}

pub spec fn has_own_figures(db: State, date: Date, placing: Placing) -> Bool {
  db.results.row((date, placing.pupil_id)) is some(marked)
    and placing.name == (db.names.row(placing.pupil_id) else "")
    and placing.total == marked.played.total
    and placing.best_total == marked.best.total
    and placing.over_best == marked.played.total - marked.best.total
    and placing.stars == stars_for(placing.over_best)
}

// The board runs from first place to last.
pub spec fn is_placed(board: [Placing]) -> Bool {
  has_right_places(board) and every i in 1..board.size { board[i - 1].place <= board[i].place }
}

// A place is one more than the number who came closer.
pub spec fn has_right_places(board: [Placing]) -> Bool {
  every placing in board {
    placing.place == 1 + board.count(other => other.over_best < placing.over_best)
  }
}

// The review is the result that was saved for the pupil whom it names.
pub spec fn is_saved_review(db: State, date: Date, review: Review) -> Bool {
  db.results.row((date, review.pupil_id)) is some(marked)
    and review.reach == marked.reach
    and review.played == marked.played
    and review.best == marked.best
}

// The review is for a pupil who has no result, and no fingering that keeps that day's given fingers
// is cheaper for their present reach than the one that it shows, which keeps them too.
pub spec fn is_missed_review(db: State, date: Date, pupil_id: Text, review: Review) -> Bool {
  puzzle = db.puzzles.row(date) else return false
  own = Exercise { melody: puzzle.melody, costs: puzzle.costs, reach: review.reach }
  review.pupil_id == pupil_id
    and review.played is none
    and db.results.row((date, pupil_id)) is none
    and db.pupils.row(pupil_id)?.reach == review.reach
    and is_fingering_of(puzzle.melody, review.best.fingers)
    and leaves_breaks_free(puzzle.melody, review.best)
    and review.best.total == cost_of(own, review.best.fingers)
    and every other: List<Finger> {
      if is_fingering_of(puzzle.melody, other) { review.best.total <= cost_of(own, other) }
    }
}
