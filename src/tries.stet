// Trying another fingering of a day that's over. This is a query, so nothing is saved.
import time { Date }
import server/backend { Now, User }
import ../share/costs { Scored }
import ../share/reach { Finger, Reach }
import ./access
import ./entries
import ./marking
import ./state { State }

// `best_total` is that of the cheapest fingering for `reach`.
pub data Try { reach: Reach, scored: Scored, best_total: Int }

export query score(user: User, db: State, now: Now, date: Date, fingers: List<Finger>) -> Try {
  reach = access.reach_to_try(db, user, date)
  puzzle = access.puzzle_to_try(db, user, now, date)
  entries.check_fingers(puzzle.melody, fingers)
  Try {
    reach,
    scored: marking.look_back(puzzle, reach, chosen: fingers),
    best_total: marking.look_back(puzzle, reach).total,
  }
}
