// When a day's fingerings have to be hidden, as NOTES.md gives it. These are only for proofs, and
// are kept apart from the code that they check.
import time { Date }
import ./scoring
import ./state { State }

pub spec fn is_open_day(db: State, date: Date, now: Moment) -> Bool {
  db.puzzles.row(date) is some(puzzle) and not puzzle.is_marked and puzzle.opens <= now < puzzle.closes
}

// Whether a fingering from this day would be an answer to an open one, which may be the day itself.
pub spec fn answers_an_open_day(db: State, date: Date, now: Moment) -> Bool {
  any other: Date { is_open_day(db, other, now) and are_alike_days(db, date, other) }
}

pub spec fn are_alike_days(db: State, one: Date, other: Date) -> Bool {
  db.puzzles.row(one) is some(first)
    and db.puzzles.row(other) is some(second)
    and scoring.are_alike(first.melody, second.melody)
}
