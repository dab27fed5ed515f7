// A day's puzzle, as it's shown.
import time { Date }
import server/backend { Now, User }
import ../share/costs { Costs }
import ../share/music { Melody }
import ../share/reach { Finger, Reach }
import ./access
import ./puzzles { Puzzle }
import ./repeats_spec { answers_an_open_day, is_open_day, is_right_melody }
import ./state { State }
import ./studio

pub type Phase = upcoming | open | over

pub data Shown { title: Text, melody: Melody, costs: Costs, closes: Moment, phase: Phase }

pub data OwnEntry { fingers: List<Finger>, reach: Reach }

// `puzzle` is none if the day has none that this user may see.
pub data Day { key date: Date, today: Date, puzzle: Shown? = none, entry: OwnEntry? = none }

// With no date, this gives the studio's today.
export query show(user: User, db: State, now: Now, wanted: Date?) -> Day {
  claim if succeeds and result.entry is not none {
    is_open_day(db, result.date, now) or not answers_an_open_day(db, result.date, now)
  }

  claim if succeeds and result.puzzle is some(sent) {
    is_right_melody(db, user, result.date, now, sent.melody)
  }

  today = studio.today(db.studio, now)
  date = wanted else today
  puzzle = access.puzzle(db, user, now, date) else return Day { date, today }
  shown = Shown {
    title: puzzle.title,
    melody: access.melody(db, user, now, puzzle),
    costs: puzzle.costs,
    closes: puzzle.closes,
    phase: phase_of(puzzle, now),
  }

  entry = access.own_entry(db, user, now, date)
    .map(it => OwnEntry { fingers: it.fingers, reach: it.reach })
  Day { date, today, puzzle: shown, entry }
}

pub data OpenDay { key date: Date, title: Text, costs: Costs }

export query all_open(user: User, db: State, now: Now) -> List<OpenDay> {
  claim if succeeds {
    every date: Date {
      is_open_day(db, date, now) == result.any(day => day.date == date)
    }
  }

  claim if succeeds {
    every day in result { db.puzzles.row(day.date)?.title == day.title }
  }

  claim if succeeds {
    every day in result { db.puzzles.row(day.date)?.costs == day.costs }
  }

  access.check_in_studio(db, user)
  db.open_days(now)
    .map(((date, puzzle)) => OpenDay { date, title: puzzle.title, costs: puzzle.costs })
}

pub fn phase_of(puzzle: Puzzle, now: Moment) -> Phase {
  if puzzle.is_over(now) { :over } else if puzzle.is_open(now) { :open } else { :upcoming }
}
