// Who may see and do what. Queries and mutations get their rows from these functions, and don't
// test the user themselves. What's only for teachers takes `Staff` instead.
import calls
import time { Date }
import server/backend { User }
import ../share/reach { Reach }
import ./roles
import ./state { Puzzle, State }

pub fn is_teacher(user: User) -> Bool { roles.with_rank(user.role) is :teacher }

// A teacher has none, even if they were once a pupil, since they don't play.
pub fn own_reach(db: State, user: User) -> Reach? {
  if is_teacher(user) { none } else { db.pupils.get(user.id)?.reach }
}

// Anyone can join, so having an account isn't enough.
pub fn check_in_studio(db: State, user: User) {
  if not is_teacher(user) and not db.pupils.has(user.id) {
    fail calls.forbidden("You can play as soon as your teacher has recorded your reach.")
  }
}

// To a pupil, a day that hasn't begun looks like one that has no puzzle.
pub fn puzzle(db: State, user: User, now: Moment, date: Date) -> Puzzle? {
  check_in_studio(db, user)
  found = try db.puzzles.get(date)
  if is_teacher(user) or found.opens <= now { found } else { none }
}
