// What the server saves, and the rules that it follows. Rows are held in memory, and each change is
// synced to a log on disk before the reply is sent.
import time { Date }
import server/members
import server/private_rows { Private }
import server/saved_state
import server/store
import ../share/costs { Costs, Scored, usual_costs }
import ../share/reach { Finger, Reach }
import ./puzzles { Puzzle }
import ./roles { Role }
import ./rules

// A form shows the message that follows each `where`.
pub type UserName = Text
  where not it.is_blank() and it.char_count() <= 100, "Enter a name of up to 100 characters."

// Someone becomes a pupil of the studio when a teacher records their reach.
pub data Pupil { reach: Reach }

pub data Studio { costs: Costs, zone_name: Text }

pub data PuzzleIndexes { unmarked: store.Due }

pub PuzzleIndexes is store.Indexes<Date, Puzzle> {
  fn add_keys(edit self, _date: Date, puzzle: Puzzle) {
    if not puzzle.is_marked { @unmarked.add(puzzle.closes) }
  }
}

// An entry keeps the reach that it was chosen for, since hands grow.
pub data Entry { fingers: List<Finger>, reach: Reach }

// An entry once it has been marked. `best` is the cheapest fingering for `reach`.
pub data Result { reach: Reach, played: Scored, best: Scored } where best.total <= played.total

pub fn Result.over_best(self) -> Int { @played.total - @best.total }

pub type State {
  pub studio: Studio = Studio { costs: usual_costs, zone_name: "UTC" },

  // By user id. Show these to others, and not email addresses.
  pub names: store.Table<Text, UserName> = store.Table(),
  pub pupils: store.Table<Text, Pupil> = store.Table(),  // by user id
  pub puzzles: store.Table<Date, Puzzle, store.InMemory, PuzzleIndexes> = store.Table(),

  // By day and pupil. Each is private to that pupil.
  pub entries: store.Table<(Date, Text), Private<Entry>> = store.Table(),

  // Under the same keys, for the days that are over. The whole studio may see these.
  pub results: store.Table<(Date, Text), Result> = store.Table(),
}

pub State is store.Tables

pub fn State.has_entries(self, date: Date) -> Bool { @entries.count_under(date) > 0 }

// There can be more than one after a change of time zone.
pub fn State.open_days(self, now: Moment) -> List<(Date, Puzzle)> {
  claim every (date, puzzle) in result { @puzzles.row(date) == puzzle and puzzle.is_open(now) }
  claim every date: Date {
    if @puzzles.row(date) is some(puzzle) and puzzle.is_open(now) { result.has((date, puzzle)) }
  }

  @puzzles.all_by(it => it.unmarked.index).to_list().filter(((_, puzzle)) => puzzle.is_open(now))
}

pub const database = saved_state.Database<State>.new()

// Users sign in with an email address that they've shown is theirs. Their session is in a cookie.
pub const store_options: saved_state.Options = saved_state.Options {
  members: members.Options {
    token_transport: :cookie,
    names: :confirmed_emails,
    top_role: Role.teacher.rank(),  // so that a teacher who leaves can be removed by another
  },
}

pub State is saved_state.Stored {
  keeps_members = true
  keeps_jobs = true
  staff_role = Role.teacher.rank()

  // This runs after every change, whichever mutation, job or sign-up made it. If a rule is broken,
  // nothing is saved. Each `proved require` shows that no code here ever breaks its rule.
  fn rules(before: State, after: State, edit tx: saved_state.Tx) {
    // A new table won't compile until it's listed here, as a reminder to give it a rule.
    State { studio: _, names: _, pupils: _, puzzles: _, entries: _, results: _ } = after

    kept_studio = tx.keeps_rule(
      "only a teacher records a reach or changes the settings",
      rules.only_teachers_run_it(before, after, tx),
    )
    proved require kept_studio

    kept_planning =
      tx.keeps_rule("only a teacher sets a melody", rules.only_teachers_plan(before, after, tx))
    proved require kept_planning

    kept_puzzles = tx.keeps_rule(
      "a puzzle doesn't change once it's been played or is over",
      rules.played_puzzles_stay(before, after, tx),
    )
    proved require kept_puzzles

    kept_days = tx.keeps_rule(
      "no change ends, there and then, a day that has a melody",
      rules.only_time_ends_a_day(before, after, tx),
    )
    proved require kept_days

    kept_own_entries = tx.keeps_rule(
      "only a pupil can hand in or change their entry",
      rules.only_own_entries(before, after, tx),
    )
    proved require kept_own_entries

    kept_deadline = tx.keeps_rule(
      "an entry only changes during its day",
      rules.entries_are_in_time(before, after, tx),
    )
    proved require kept_deadline

    kept_fit = tx.keeps_rule(
      "an entry has its pupil's reach and a finger for each note, and keeps those that are given",
      rules.entries_fit(before, after),
    )
    proved require kept_fit

    kept_results = tx.keeps_rule(
      "a result is only saved once its day is over, and never changes",
      rules.results_come_afterward(before, after, tx),
    )
    proved require kept_results

    kept_every_entry = tx.keeps_rule(
      "when a day is marked, every entry has a result",
      rules.no_entry_is_skipped(before, after),
    )
    proved require kept_every_entry

    kept_bills = tx.keeps_rule(
      "a result is its entry's bill for that day, beside the cheapest for the same reach",
      rules.results_match_entries(before, after),
    )
    proved require kept_bills

    kept_names = tx.keeps_rule(
      "only a teacher can change a name, or set someone else's",
      rules.only_teachers_rename(before, after, tx),
    )
    proved require kept_names
  }
}
