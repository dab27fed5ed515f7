// At the end of a day, every entry is scored and its result is saved. Queries show those results,
// and can't read the entries of others, so there's nothing for them to leak before then.
import time { Date }
import server/backend { Tx }
import server/jobs
import server/private_rows { Private }
import ../share/costs { Scored }
import ../share/reach { Finger, Reach }
import ./puzzles { Puzzle }
import ./rules
import ./scoring { Exercise }
import ./scoring_spec { cost_of, is_fingering_of, leaves_breaks_free }
import ./solver
import ./state { database, Entry, Result, State }

// Runs until the server stops. It catches up on any day that ended while the server was down.
pub fn mark_days_as_they_end() {
  jobs.when_due(database, db => db.puzzles.times(it => it.unmarked), mark_day)
}

fn mark_day(edit db: State, edit tx: Tx, date: Date) {
  puzzle = db.puzzles.get(date) else return
  if puzzle.is_marked or tx.now < puzzle.closes { return }

  keys = db.entries.all().under(date).keys()
  for done, key in keys {
    // Results have only been added, and only for this day.
    invariant every other: (Date, Text) {
      identical(db.results.row(other), old db.results.row(other))
        or (other.0 == date and old db.results.row(other) is none)
    }

    // Each that's new is fair, and no entry so far has been skipped.
    invariant every other: (Date, Text) {
      if old db.results.row(other) is none and db.results.row(other) is some(marked) {
        is_fair_to(db.entries.row(other), other.1, marked, puzzle)
      }
    }

    invariant every i in 0..done { db.results.row(keys[i]) is not none }

    db.results.insert(key, mark_stored(db.entries.get(key), key.1, puzzle))
  }

  db.puzzles.put(date, puzzle.marked())
}

fn mark_stored(stored: Private<Entry>?, pupil_id: Str, puzzle: Puzzle) -> Result {
  claim is_fair_to(stored, pupil_id, result, puzzle)

  entry = stored?.read(private_rows.read_as(pupil_id))
    else panic("an entry is only saved under its own pupil's id")
  mark(puzzle, entry)
}

spec fn is_fair_to(stored: Private<Entry>?, pupil_id: Str, marked: Result, puzzle: Puzzle) -> Bool {
  stored?.read(private_rows.read_as(pupil_id)) is some(entry)
    and rules.is_fair(marked, entry, puzzle)
}

fn mark(puzzle: Puzzle, entry: Entry) -> Result {
  require entry.fingers.size == puzzle.melody.notes.size
  require puzzle.melody.first_departure(entry.fingers) is none
  spec own = Exercise { melody: puzzle.melody, costs: puzzle.costs, reach: entry.reach }
  claim result.reach == entry.reach and result.played.fingers == entry.fingers
  claim result.played.total == cost_of(own, entry.fingers)
  claim is_fingering_of(puzzle.melody, result.best.fingers)
  claim result.best.total == cost_of(own, result.best.fingers)

  // Nobody is measured against a fingering that their own hand could have beaten.
  claim every other: List<Finger> {
    if is_fingering_of(puzzle.melody, other) { result.best.total <= cost_of(own, other) }
  }

  exercise = puzzle.exercise_for(entry.reach)
  Result {
    reach: entry.reach,
    played: exercise.score(entry.fingers),
    best: exercise.score(solver.cheapest(exercise)),
  }
}

// ## Looking back
// Queries may call these two, since each needs a puzzle that has been marked.

pub fn score_afterward(puzzle: Puzzle, reach: Reach, fingers: List<Finger>) -> Scored {
  proved require puzzle.is_marked
  proved require is_fingering_of(puzzle.melody, fingers)
  spec own = Exercise { melody: puzzle.melody, costs: puzzle.costs, reach }
  claim result.fingers == fingers
  claim leaves_breaks_free(puzzle.melody, result)
  claim result.total == cost_of(own, fingers)

  puzzle.exercise_for(reach).score(fingers)
}

pub fn cheapest_afterward(puzzle: Puzzle, reach: Reach) -> Scored {
  proved require puzzle.is_marked
  spec own = Exercise { melody: puzzle.melody, costs: puzzle.costs, reach }
  claim is_fingering_of(puzzle.melody, result.fingers)
  claim leaves_breaks_free(puzzle.melody, result)
  claim result.total == cost_of(own, result.fingers)
  claim every other: List<Finger> {
    if is_fingering_of(puzzle.melody, other) { result.total <= cost_of(own, other) }
  }

  exercise = puzzle.exercise_for(reach)
  exercise.score(solver.cheapest(exercise))
}
