// The studio's costs and time zone, and the days that follow from them.
import calls { Edit }
import time { Date }
import tzdata
import zone { Zone }
import server/backend { Staff, Tx, User }
import ../share/costs { Costs }
import ../share/music { Melody }
import ./access
import ./puzzles { Puzzle, Title }
import ./state { State, Studio }

pub data Settings { costs: Costs, zone_name: Text }

fn Settings.new(studio: Studio) -> Settings {
  Settings { costs: studio.costs, zone_name: studio.zone_name }
}

export query settings(user: User, db: State) -> Settings {
  access.check_in_studio(db, user)
  Settings(db.studio)
}

export query zone_names(_: Staff) -> List<Text> { tzdata.names() }

export mutation update(_: Staff, edit db: State, edit tx: Tx, change: Edit<Settings>) -> Settings {
  Settings { costs, zone_name } = change.over(Settings(db.studio))
  if tzdata.load(zone_name) is none {
    fail calls.invalid("“{zone_name}” isn't a time zone. Pick one from the list.")
  }

  db.studio = Studio { costs, zone_name }
  apply_to_unplayed_days(edit db, tx.now)
  Settings(db.studio)
}

fn apply_to_unplayed_days(edit db: State, now: Moment) {
  for date in db.puzzles.all().keys() {
    // Only days that are neither over nor played have been changed, and none has been ended.
    invariant every day: Date {
      identical(db.puzzles.row(day), old db.puzzles.row(day))
        or (old db.puzzles.row(day) is some(was)
          and not was.is_over(now)
          and not db.has_entries(day)
          and db.puzzles.row(day)?.is_over(now) == false)
    }

    puzzle = db.puzzles.get(date) else continue
    if puzzle.is_over(now) or db.has_entries(date) { continue }
    moved = puzzle_for(db.studio, now, date, puzzle.title, puzzle.melody)
      else fail calls.invalid(would_end(date))
    db.puzzles.put(date, moved)
  }
}

fn would_end(date: Date) -> Text {
  day = "{time.month_names[date.month - 1]} {date.day}"
  "That time zone would end {day} at once. You can remove that day's melody, or change the zone at another time."
}

// A puzzle with the studio's costs and hours, or none if its day has already ended there.
pub fn puzzle_for(
  studio: Studio,
  now: Moment,
  date: Date,
  title: Title,
  melody: Melody,
) -> Puzzle? {
  (opens, closes) = hours_of(studio, date)
  if closes <= now { return none }
  Puzzle(title, melody, studio.costs, opens, closes)
}

// When a day begins and ends. That's 23 or 25 hours apart if the clocks change.
fn hours_of(studio: Studio, date: Date) -> (Moment, Moment) {
  next = date.plus_days(1) else fail calls.invalid("That day is too far off.")
  local = zone_of(studio)
  (local.start_of_day(date), local.start_of_day(next))
}

pub fn today(studio: Studio, now: Moment) -> Date { zone_of(studio).to_local(now).date }

fn zone_of(studio: Studio) -> Zone {
  tzdata.load(studio.zone_name) else panic("only a known zone is saved")
}
