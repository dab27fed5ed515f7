// What the standings have to show, as NOTES.md gives it. These are only for proofs, and are kept
// apart from the code that they check.
import time { Date }
import ./results_spec { stars_for }
import ./standings { Played, Period, Standing }
import ./state { State }

pub spec fn is_in_period(date: Date, period: Period, today: Date) -> Bool {
  match period {
    :week => time.days_between(date, today) <= 7
    :month => time.days_between(date, today) <= 30
    :ever => true
  }
}

pub spec fn is_saved(db: State, played: Played) -> Bool {
  db.results.row((played.date, played.pupil_id)) is some(marked)
    and played.over_best == marked.played.total - marked.best.total
}

pub spec fn has_no_repeats(all: [Played]) -> Bool {
  every j in 0..all.size {
    every i in 0..j {
      all[i].date != all[j].date or all[i].pupil_id != all[j].pupil_id
    }
  }
}

pub spec fn are_standings(db: State, all: [Played], standings: [Standing]) -> Bool {
  lists_each_pupil(db, all, standings) and is_placed(standings)
}

// Everyone who played is listed once, with their own figures.
pub spec fn lists_each_pupil(db: State, all: [Played], standings: [Standing]) -> Bool {
  (every standing in standings { has_own_figures(db, all, standing) })
    and (every played in all {
      any standing in standings { standing.pupil_id == played.pupil_id }
    })
    and every j in 0..standings.size {
      every i in 0..j { standings[i].pupil_id != standings[j].pupil_id }
    }
}

pub spec fn overs_of(all: [Played], pupil_id: Text) -> [Size] {
  all.filter(played => played.pupil_id == pupil_id).map(played => played.over_best)
}

pub spec fn has_own_figures(db: State, all: [Played], standing: Standing) -> Bool {
  overs = overs_of(all, standing.pupil_id)
  standing.name == (db.names.row(standing.pupil_id) else "")
    and 0 < overs.size
    and standing.days_played == overs.size
    and standing.perfect_days == overs.count(over => over == 0)
    and standing.stars == overs.sum(over => stars_for(over))
}

// The standings run from first place to last.
pub spec fn is_placed(standings: [Standing]) -> Bool {
  has_right_places(standings)
    and every i in 1..standings.size { standings[i - 1].place <= standings[i].place }
}

// A place is one more than the number who have more stars.
pub spec fn has_right_places(standings: [Standing]) -> Bool {
  every standing in standings {
    standing.place == 1 + standings.count(other => other.stars > standing.stars)
  }
}
