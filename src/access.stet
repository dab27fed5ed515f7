// Who may see and do what. Queries and mutations get their rows from these functions, and don't
// test the user themselves. What's only for teachers takes `Staff` instead.
import calls
import time { Date }
import server/backend { Tx, User }
import server/private_rows
import ../share/music { Melody }
import ../share/reach { Reach }
import ./puzzles { Puzzle }
import ./repeats_spec { alike_until }
import ./roles { Role }
import ./scoring
import ./state { Entry, State }

pub fn is_teacher(user: User) -> Bool { roles.with_rank(user.role) is :teacher }

// A teacher has none, even if they were once a pupil, since they don't play.
pub fn own_reach(db: State, user: User) -> Reach? {
  if is_teacher(user) { none } else { db.pupils.get(user.id)?.reach }
}

// Anyone can join, so having an account isn't enough.
pub fn check_in_studio(db: State, user: User) {
  if not is_teacher(user) and not db.pupils.has(user.id) { fail calls.forbidden(unmeasured) }
}

const unmeasured = "You can play as soon as your teacher has recorded your reach."

// The reach of the pupil who is making this change.
pub fn player_reach(db: State, tx: Tx) -> Reach {
  if tx.role >= Role.teacher.rank() { fail calls.forbidden("Teachers don't hand in entries.") }
  db.pupils.get(tx.user_id)?.reach else fail calls.forbidden(unmeasured)
}

// To a pupil, a day that hasn't begun looks like one that has no puzzle.
pub fn puzzle(db: State, user: User, now: Moment, date: Date) -> Puzzle? {
  check_in_studio(db, user)
  found = try db.puzzles.get(date)
  if is_teacher(user) or found.opens <= now { found } else { none }
}

pub fn puzzle_to_play(db: State, now: Moment, date: Date) -> Puzzle {
  if db.puzzles.get(date) is some(found) {
    if found.is_open(now) { return found }
    if found.is_over(now) {
      fail calls.forbidden("That day is over, and its entries are locked.")
    }
  }

  fail calls.not_found("There's no puzzle to play on that day.")
}

// Only a day that has been marked has anything to review.
pub fn marked_puzzle(db: State, user: User, date: Date) -> Puzzle? {
  check_in_studio(db, user)
  found = try db.puzzles.get(date)
  if found.is_marked { found } else { none }
}

// A pupil who missed the day tries it with their present reach.
pub fn reach_to_try(db: State, user: User, date: Date) -> Reach {
  if is_teacher(user) {
    fail calls.forbidden("Teachers don't play, so they have no tries.")
  }

  present = own_reach(db, user) else fail calls.forbidden(unmeasured)
  db.results.get((date, user.id))?.reach else present
}

// A try of a day whose fingerings are hidden would score the open day that's like it.
pub fn puzzle_to_try(db: State, user: User, now: Moment, date: Date) -> Puzzle {
  found = marked_puzzle(db, user, date)
    else fail calls.not_found("There's no finished puzzle to try on that day.")
  if hidden_until(db, now, found) is not none {
    fail calls.forbidden("That day can't be tried while a puzzle with the same moves is open.")
  }

  found
}

// A day's fingerings would answer any open day that has an alike melody. This gives the time when
// the last of those ends, or none if there aren't any. It mustn't give away a later day's melody.
pub fn hidden_until(db: State, now: Moment, puzzle: Puzzle) -> Moment? {
  claim every date: Date {
    if alike_until(db, date, now, puzzle.melody) is some(closes) {
      result is some(last) and closes <= last
    }
  }

  claim if result is not none {
    any date: Date { alike_until(db, date, now, puzzle.melody) == result }
  }

  db.open_days(now)
    .filter(((_, open)) => scoring.are_alike(puzzle.melody, open.melody))
    .map(((_, open)) => open.closes)
    .max()
}

// Given fingers are hidden along with a day's fingerings, though not from the teacher, who wrote
// them.
pub fn melody(db: State, user: User, now: Moment, puzzle: Puzzle) -> Melody {
  if is_teacher(user) or puzzle.is_open(now) or hidden_until(db, now, puzzle) is none {
    puzzle.melody
  } else {
    puzzle.melody.without_fingers()
  }
}

// Once its own day is over, an entry is hidden whenever that day's other fingerings are.
pub fn own_entry(db: State, user: User, now: Moment, date: Date) -> Entry? {
  claim if result is not none { db.entries.row((date, user.id))?.owner == user.id }

  stored = try db.entries.get((date, user.id))
  played = try db.puzzles.get(date)
  if not played.is_open(now) and hidden_until(db, now, played) is not none { return none }
  copy try stored.read(private_rows.read_as(user.id))
}
