// Trying another fingering of a day that's over. This is a query, so nothing is saved.
import time { Date }
import server/backend { Now, User }
import ../share/costs { Scored }
import ../share/reach { Finger, Reach }
import ./access
import ./entries
import ./marking
import ./state { State }
import ./tries_spec { has_right_totals, is_marked_as_an_entry, is_reach_to_try, may_try }

// `best_total` is that of the cheapest fingering for `reach`.
pub data Try { reach: Reach, scored: Scored, best_total: Int }

export query score(user: User, db: State, now: Now, date: Date, fingers: List<Finger>) -> Try {
  claim succeeds == may_try(db, user, now, date, fingers)
  claim if succeeds { result.scored.fingers == fingers }
  claim if succeeds { is_reach_to_try(db, user.id, date, result.reach) }
  claim if succeeds { has_right_totals(db, date, result) }
  claim if succeeds { is_marked_as_an_entry(db, date, result) }

  reach = access.reach_to_try(db, user, date)
  puzzle = access.puzzle_to_try(db, user, now, date)
  entries.check_fingers(puzzle.melody, fingers)
  Try {
    reach,
    scored: marking.score_afterward(puzzle, reach, fingers),
    best_total: marking.cheapest_afterward(puzzle, reach).total,
  }
}
