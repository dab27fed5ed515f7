// What the server saves, and the rules that it follows. Rows are held in memory, and each change is
// synced to a log on disk before the reply is sent.
import time { Date }
import server/members
import server/private_rows { Private }
import server/saved_state
import server/store
import ../share/costs { Costs, usual_costs }
import ../share/music { Melody }
import ../share/reach { Finger, Reach }
import ./roles { Role }

// A form shows the message that follows each `where`.
pub type UserName = Text
  where not it.is_blank() and it.char_count() <= 100, "Enter a name of up to 100 characters."

// Someone becomes a pupil of the studio when a teacher records their reach.
pub data Pupil { reach: Reach }

pub data Studio { costs: Costs, zone_name: Text }

pub type Title = Text
  where not it.is_blank() and it.char_count() <= 60, "Enter a title of up to 60 characters."

// A puzzle has its own copy of what the studio's settings decide, so that changing those can't
// alter a day that has been played.
pub data Puzzle { title: Title, melody: Melody, costs: Costs, opens: Moment, closes: Moment }

pub fn Puzzle.is_open(self, now: Moment) -> Bool { @opens <= now and not @is_over(now) }
pub fn Puzzle.is_over(self, now: Moment) -> Bool { @closes <= now }

// An entry keeps the reach that it was chosen for, since hands grow.
pub data Entry { fingers: List<Finger>, reach: Reach }

pub type State {
  pub studio: Studio = Studio { costs: usual_costs, zone_name: "UTC" },

  // By user id. Show these to others, and not email addresses.
  pub names: store.Table<Text, UserName> = store.Table(),
  pub pupils: store.Table<Text, Pupil> = store.Table(),  // by user id
  pub puzzles: store.Table<Date, Puzzle> = store.Table(),

  // By day and pupil. Each is private to that pupil.
  pub entries: store.Table<(Date, Text), Private<Entry>> = store.Table(),
}

pub State is store.Tables

pub fn State.has_entries(self, date: Date) -> Bool { @entries.count_under(date) > 0 }

pub const database = saved_state.Database<State>.new()

// Users sign in with an email address that they've shown is theirs. Their session is in a cookie.
pub const store_options: saved_state.Options = saved_state.Options {
  members: members.Options {
    token_transport: :cookie,
    names: :confirmed_emails,
    top_role: Role.teacher.rank(),  // so that a teacher who leaves can be removed by another
  },
}

pub State is saved_state.Stored {
  keeps_members = true
  keeps_jobs = true
  staff_role = Role.teacher.rank()

  // This runs after every change, whichever mutation, job or sign-up made it. If a rule is broken,
  // nothing is saved. Each `proved require` shows that no code here ever breaks its rule.
  fn rules(before: State, after: State, edit tx: saved_state.Tx) {
    State { studio, names, pupils, puzzles, entries } = after
    is_teacher = tx.role >= Role.teacher.rank()

    only_own_name = names.all_changes(before.names, (id, _, _) => id == tx.user_id)
    tx.guard_rule("only a teacher can set someone else's name", only_own_name or is_teacher)

    same_reaches = pupils.all_changes(before.pupils, (_, _, _) => false)
    kept_reaches = tx.keeps_rule("only a teacher records a reach", same_reaches or is_teacher)
    proved require kept_reaches

    kept_studio =
      tx.keeps_rule("only a teacher changes the settings", studio == before.studio or is_teacher)
    proved require kept_studio

    only_teachers_plan = puzzles.all_changes(before.puzzles, (_, _, _) => is_teacher)
    kept_planning = tx.keeps_rule("only a teacher sets a melody", only_teachers_plan)
    proved require kept_planning

    only_unplayed = puzzles.all_changes(before.puzzles, (date, old_puzzle, _) => {
      previous = old_puzzle else return true
      tx.now < previous.closes and entries.count_under(date) == 0
    })

    kept_puzzles =
      tx.keeps_rule("a puzzle doesn't change once it's been played or is over", only_unplayed)
    proved require kept_puzzles

    only_own_entries = entries.all_changes(before.entries, ((_, pupil_id), _, entry) => {
      not is_teacher and pupil_id == tx.user_id and entry?.owner == pupil_id
    })

    kept_own_entries =
      tx.keeps_rule("only a pupil can hand in or change their entry", only_own_entries)
    proved require kept_own_entries

    in_time = entries.all_changes(before.entries, ((date, _), _, _) => {
      before.puzzles.get(date) is some(puzzle) and puzzle.opens <= tx.now < puzzle.closes
    })

    kept_in_time = tx.keeps_rule("an entry only changes during its day", in_time)
    proved require kept_in_time

    entries_fit = entries.all_changes(before.entries, ((date, pupil_id), _, stored) => {
      entry = stored?.read(private_rows.read_as(pupil_id)) else return false
      pupils.get(pupil_id)?.reach == entry.reach
        and puzzles.get(date) is some(puzzle)
        and puzzle.melody.notes.size == entry.fingers.size
    })

    kept_entries_fit =
      tx.keeps_rule("an entry has its pupil's reach, and a finger for each note", entries_fit)
    proved require kept_entries_fit
  }
}
