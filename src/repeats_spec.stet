// When a day's fingerings have to be hidden, as NOTES.md gives it. These are only for proofs, and
// are kept apart from the code that they check.
import time { Date }
import server/backend { User }
import ../share/music { Melody, Note }
import ./roles { Role }
import ./scoring
import ./state { State }

pub spec fn is_open_day(db: State, date: Date, now: Moment) -> Bool {
  db.puzzles.row(date) is some(puzzle)
    and not puzzle.is_marked
    and puzzle.opens <= now < puzzle.closes
}

// Whether a fingering from this day would be an answer to an open one, which may be the day itself.
pub spec fn answers_an_open_day(db: State, date: Date, now: Moment) -> Bool {
  db.puzzles.row(date) is some(puzzle)
    and any other: Date { alike_until(db, other, now, puzzle.melody) is not none }
}

// When this day ends, if it's open and its melody is like that one.
pub spec fn alike_until(db: State, date: Date, now: Moment, melody: Melody) -> Moment? {
  puzzle = try db.puzzles.row(date)
  if is_open_day(db, date, now) and scoring.are_alike(melody, puzzle.melody) {
    puzzle.closes
  } else {
    none
  }
}

// A day shows the melody that was saved. If it's over and would answer an open day, a pupil gets
// all of that but the given fingers.
pub spec fn is_right_melody(db: State, user: User, date: Date, now: Moment, sent: Melody) -> Bool {
  saved = db.puzzles.row(date)?.melody else return false
  is_pupil = user.role < Role.teacher.rank()
  if is_pupil and not is_open_day(db, date, now) and answers_an_open_day(db, date, now) {
    sent.hand == saved.hand
      and sent.notes.size == saved.notes.size
      and every at, note in saved.notes { sent.notes[at] == Note { ..note, given: none } }
  } else {
    sent == saved
  }
}
