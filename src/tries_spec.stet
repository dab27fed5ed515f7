// Who may try a day, and what they're shown, as NOTES.md gives it. These are only for proofs, and
// are kept apart from the code that they check.
import time { Date }
import server/backend { User }
import ../share/reach { Finger, Reach }
import ./repeats_spec { answers_an_open_day }
import ./roles { Role }
import ./rules
import ./scoring { Exercise }
import ./scoring_spec { cost_of, is_fingering_of }
import ./state { Entry, Result, State }
import ./tries { Try }

pub spec fn may_try(db: State, user: User, now: Moment, date: Date, fingers: [Finger]) -> Bool {
  puzzle = db.puzzles.row(date) else return false
  user.role < Role.teacher.rank()
    and db.pupils.row(user.id) is not none
    and puzzle.is_marked
    and not answers_an_open_day(db, date, now)
    and is_fingering_of(puzzle.melody, fingers)
}

pub spec fn is_reach_to_try(db: State, pupil_id: Text, date: Date, reach: Reach) -> Bool {
  match db.results.row((date, pupil_id)) {
    some(marked) => marked.reach == reach
    none => db.pupils.row(pupil_id)?.reach == reach
  }
}

// The total is what the rules of scoring give, at that day's costs, and no try beats the easiest.
pub spec fn has_right_totals(db: State, date: Date, tried: Try) -> Bool {
  puzzle = db.puzzles.row(date) else return false
  own = Exercise { melody: puzzle.melody, costs: puzzle.costs, reach: tried.reach }
  is_fingering_of(puzzle.melody, tried.scored.fingers)
    and tried.scored.total == cost_of(own, tried.scored.fingers)
    and tried.scored.total == tried.scored.charges.sum(charge => charge.cost)
    and every other: List<Finger> {
      if is_fingering_of(puzzle.melody, other) { tried.best_total <= cost_of(own, other) }
    }
}

// Any result that the store would save for such an entry has the same bill and easiest total.
pub spec fn is_marked_as_an_entry(db: State, date: Date, tried: Try) -> Bool {
  puzzle = db.puzzles.row(date) else return false
  entry = Entry { fingers: tried.scored.fingers, reach: tried.reach }
  every marked: Result {
    if rules.is_fair(marked, entry, puzzle) {
      marked.played == tried.scored and marked.best.total == tried.best_total
    }
  }
}
