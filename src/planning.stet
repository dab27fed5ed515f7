// The teacher enters a melody for each day.
import calls { Edit, Seen }
import time { Date }
import server/backend { Now, Staff, Tx }
import ../share/music { Hand, Melody }
import ./puzzles { Puzzle }
import ./scoring
import ./state { State }
import ./studio

pub type Title = puzzles.Title

// A melody as the teacher types it.
pub data Tune { title: Title, hand: Hand = :right, notes: Text }

fn Tune.new(puzzle: Puzzle) -> Tune {
  Tune {
    title: puzzle.title,
    hand: puzzle.melody.hand,
    notes: music.write_notes(puzzle.melody.notes),
  }
}

fn saved_tune(db: State, date: Date) -> Tune? { db.puzzles.get(date).map(puzzle => Tune(puzzle)) }

// `refusal` says why the day can't be changed, if it can't.
pub data Plan { tune: Tune?, refusal: Text? }

export query plan(_: Staff, db: State, now: Now, date: Date) -> Plan {
  Plan { tune: saved_tune(db, date), refusal: refusal(db, date, now) }
}

const too_late = "That day is over, so its melody can't be changed."

fn refusal(db: State, date: Date, now: Moment) -> Text? {
  is_over = match db.puzzles.get(date) {
    some(puzzle) => puzzle.is_over(now)
    none => date < studio.today(db.studio, now)
  }

  if is_over { return too_late }
  if db.has_entries(date) {
    return "A pupil has handed in, so that day's melody can't be changed."
  }

  none
}

fn check_can_change(db: State, date: Date, now: Moment) {
  if refusal(db, date, now) is some(reason) { fail calls.forbidden(reason) }
}

export mutation save(
  _: Staff,
  edit db: State,
  edit tx: Tx,
  date: Date,
  change: Edit<Tune?>,
) -> Tune? {
  check_can_change(db, date, tx.now)
  tune = change.over(saved_tune(db, date)) else fail calls.invalid("Enter a melody first.")
  melody = Melody.read(tune.hand, tune.notes) catch e { fail calls.invalid(e.reason) }
  puzzle = studio.puzzle_for(db.studio, tx.now, date, tune.title, melody)
    else fail calls.forbidden(too_late)
  db.puzzles.put(date, puzzle)
  saved_tune(db, date)
}

export mutation remove(_: Staff, edit db: State, edit tx: Tx, date: Date, seen: Seen<Tune>) {
  tune = saved_tune(db, date) else return
  check_can_change(db, date, tx.now)
  seen.check_unchanged(tune)
  db.puzzles.remove(date)
}

// Finds another day that's fingered like this, since the earlier one's answer gives away the
// later's.
export query repeat_of(_: Staff, db: State, date: Date, hand: Hand, notes: Text) -> Date? {
  melody = Melody.read(hand, notes) catch _ { return none }
  for row in db.puzzles.all().reversed() {
    if row.key() != date and scoring.are_alike(row.value().melody, melody) { return row.key() }
  }

  none
}
