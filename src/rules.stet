// What a change to the saved data may do. `State.rules` names each of these, and runs it after
// every change. Each looks only at the rows that changed.
import server/private_rows
import server/saved_state { Tx }
import ../share/music { Melody }
import ../share/reach { Finger }
import ./puzzles { Puzzle }
import ./roles { Role }
import ./scoring { Exercise }
import ./scoring_spec { cost_of, is_fingering_of, leaves_breaks_free }
import ./solver
import ./state { Entry, Result, State }

fn is_teacher(tx: Tx) -> Bool { tx.role >= Role.teacher.rank() }

// ## The studio

// Anyone else only gives their own, as they join.
pub fn only_teachers_rename(before: State, after: State, tx: Tx) -> Bool {
  is_teacher(tx)
    or after.names.all_changes(
      before.names,
      (id, old_name, _) => id == tx.user_id and old_name is none,
    )
}

pub fn only_teachers_run_it(before: State, after: State, tx: Tx) -> Bool {
  is_teacher(tx)
    or (after.studio == before.studio
      and after.pupils.all_changes(before.pupils, (_, _, _) => false))
}

// ## Puzzles

pub fn only_teachers_plan(before: State, after: State, tx: Tx) -> Bool {
  after.puzzles.all_changes(before.puzzles, (_, old_puzzle, new_puzzle) => {
    is_marking(old_puzzle, new_puzzle, tx.now) or (is_teacher(tx) and new_puzzle?.is_marked != true)
  })
}

pub fn played_puzzles_stay(before: State, after: State, tx: Tx) -> Bool {
  after.puzzles.all_changes(before.puzzles, (date, old_puzzle, new_puzzle) => {
    previous = old_puzzle else return true
    is_marking(old_puzzle, new_puzzle, tx.now)
      or (not previous.is_marked
        and tx.now < previous.closes
        and after.entries.count_under(date) == 0)
  })
}

pub fn only_time_ends_a_day(before: State, after: State, tx: Tx) -> Bool {
  after.puzzles.all_changes(before.puzzles, (_, old_puzzle, new_puzzle) => {
    saved = new_puzzle else return true
    tx.now < saved.closes or is_marking(old_puzzle, new_puzzle, tx.now)
  })
}

// Whether all that a change does to a puzzle is to mark it, once its day has ended.
fn is_marking(old_puzzle: Puzzle?, new_puzzle: Puzzle?, now: Moment) -> Bool {
  previous = old_puzzle else return false
  previous.closes <= now and new_puzzle == previous.marked()
}

// ## Entries

pub fn only_own_entries(before: State, after: State, tx: Tx) -> Bool {
  after.entries.all_changes(before.entries, ((_, pupil_id), _, entry) => {
    not is_teacher(tx) and pupil_id == tx.user_id and entry?.owner == pupil_id
  })
}

pub fn entries_are_in_time(before: State, after: State, tx: Tx) -> Bool {
  after.entries.all_changes(before.entries, ((date, _), _, _) => {
    puzzle = before.puzzles.get(date) else return false
    not puzzle.is_marked and puzzle.opens <= tx.now < puzzle.closes
  })
}

pub fn entries_fit(before: State, after: State) -> Bool {
  after.entries.all_changes(before.entries, ((date, pupil_id), _, stored) => {
    entry = stored?.read(private_rows.read_as(pupil_id)) else return false
    puzzle = after.puzzles.get(date) else return false
    after.pupils.get(pupil_id)?.reach == entry.reach and fits(puzzle.melody, entry.fingers)
  })
}

fn fits(melody: Melody, fingers: [Finger]) -> Bool {
  claim result == is_fingering_of(melody, fingers)

  fingers.size == melody.notes.size and melody.first_departure(fingers) is none
}

// ## Results

// A result comes with the marking of its day, after which no entry of that day can change.
pub fn results_come_afterward(before: State, after: State, tx: Tx) -> Bool {
  after.results.all_changes(before.results, ((date, _), old_result, _) => {
    old_result is none
      and before.puzzles.get(date) is some(puzzle)
      and puzzle.closes <= tx.now
      and after.puzzles.get(date)?.is_marked == true
  })
}

pub fn no_entry_is_skipped(before: State, after: State) -> Bool {
  after.puzzles.all_changes(before.puzzles, (date, _, puzzle) => {
    puzzle?.is_marked != true
      or after.entries.all().under(date).keys().all(key => after.results.has(key))
  })
}

pub fn results_match_entries(before: State, after: State) -> Bool {
  after.results.all_changes(before.results, (key, _, new_result) => {
    marked = new_result else return false
    entry = after.entries.get(key)?.read(private_rows.read_as(key.1)) else return false
    puzzle = before.puzzles.get(key.0) else return false
    is_fair(marked, entry, puzzle)
  })
}

// This doesn't ask the puzzle for its exercise, as the marking does, so a slip there would show.
pub fn is_fair(marked: Result, entry: Entry, puzzle: Puzzle) -> Bool {
  own = Exercise { melody: puzzle.melody, costs: puzzle.costs, reach: entry.reach }
  marked.reach == entry.reach and has_right_bills(marked, entry.fingers, own)
}

// Any of the cheapest fingerings will do.
fn has_right_bills(marked: Result, fingers: List<Finger>, own: Exercise) -> Bool {
  claim if result {
    is_fingering_of(own.melody, fingers)
      and is_fingering_of(own.melody, marked.best.fingers)
      and leaves_breaks_free(own.melody, marked.played)
      and leaves_breaks_free(own.melody, marked.best)
      and marked.played.total == cost_of(own, fingers)
      and marked.best.total == cost_of(own, marked.best.fingers)
      and every other: List<Finger> {
        if is_fingering_of(own.melody, other) { marked.best.total <= cost_of(own, other) }
      }
  }

  fits(own.melody, fingers)
    and fits(own.melody, marked.best.fingers)
    and marked.played == own.score(fingers)
    and marked.best == own.score(marked.best.fingers)
    and marked.best.total == own.score(solver.cheapest(own)).total
}
