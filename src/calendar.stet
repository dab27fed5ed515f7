// A month of puzzles at a glance.
import time { Date }
import server/backend { Now, User }
import ./access
import ./days { Phase }
import ./results
import ./state { State }
import ./studio

// `has_handed_in` and `stars` are the user's own.
pub data Listing { title: Text, phase: Phase, entry_count: Int, has_handed_in: Bool, stars: Int? }

pub data Square { key date: Date, puzzle: Listing? }
pub data Month { first: Date, today: Date, squares: List<Square> }

// Gives the month that has the date `around`, or else the studio's today.
export query month(user: User, db: State, now: Now, around: Date?) -> Month {
  // privacy.stet proves that a listing gives no secret away.
  claim if succeeds {
    every square in result.squares { square.puzzle == listing(db, user, now, square.date) }
  }

  today = studio.today(db.studio, now)
  shown = (around else today).year_month()
  dates = shown.first_day().through(shown.last_day())
  squares = dates.map(date => Square { date, puzzle: listing(db, user, now, date) })
  Month { first: shown.first_day(), today, squares }
}

pub fn listing(db: State, user: User, now: Moment, date: Date) -> Listing? {
  puzzle = try access.puzzle(db, user, now, date)
  Listing {
    title: puzzle.title,
    phase: days.phase_of(puzzle, now),
    entry_count: db.entries.count_under(date),
    has_handed_in: db.entries.has((date, user.id)),
    stars: results.stars_of(db, date, user.id),
  }
}
