// The studio's standings, over many days.
import fields
import time { Date }
import extra/text_order
import server/backend { Now, User }
import ./access
import ./account
import ./ranking
import ./results_spec { stars_for }
import ./standings_spec {
  are_standings, has_no_repeats, has_right_places, is_in_period, is_placed, is_saved,
  lists_each_pupil, overs_of,
}
import ./state { State }
import ./studio

// `days` counts back from yesterday, since today isn't over.
pub table Period | label: Str     | days: Int? {
  week           | "Last 7 days"  | 7
  month          | "Last 30 days" | 30
  ever           | "All time"     | none
}

pub data Standing {
  key pupil_id: Text,
  name: Text,
  place: Int,
  stars: Int,
  days_played: Int,
  perfect_days: Int,
  average_over: F64,
}

pub Standing is fields.Fields

// How far one pupil was over their best on one day.
pub data Played { date: Date, pupil_id: Text, over_best: Size }

// Lists each pupil who has a result in the period, from first place to last.
export query list(user: User, db: State, now: Now, period: Period) -> List<Standing> {
  claim if succeeds {
    are_standings(db, played_in(db, period, studio.today(db.studio, now)), result)
  }

  access.check_in_studio(db, user)
  standings_of(db, played_in(db, period, studio.today(db.studio, now)))
}

// The prover doesn't know how the store orders dates, so it's only tested that this walk takes just
// the days from the first one on.
fn played_in(db: State, period: Period, today: Date) -> List<Played> {
  claim every played in result { is_saved(db, played) }
  claim has_no_repeats(result)

  var all = List<Played>()
  for row in db.results.all().from(first_day(period, today)) {
    // What's been taken so far is saved, and won't come again.
    invariant every played in all { is_saved(db, played) }
    invariant every played in all { not _rest.rows_left().has((played.date, played.pupil_id)) }

    (date, pupil_id) = row.key()
    all.push(Played { date, pupil_id, over_best: row.value().over_best() })
  }

  all
}

fn first_day(period: Period, today: Date) -> Date {
  claim every date: Date { (date >= result) == is_in_period(date, period, today) }

  days = period.days else return Date { year: 0, month: 1, day: 1 }
  today.plus_days(-days) else panic("the clock is before the year 1")
}

fn standings_of(db: State, all: [Played]) -> List<Standing> {
  claim lists_each_pupil(db, all, result)
  claim is_placed(result)

  in_order(unsorted_standings(db, all))
}

fn overs_by_pupil(all: [Played]) -> Map<Text, List<Size>> {
  claim every id: Text { (result.get(id) else []) == overs_of(all, id) }
  claim every _, days in result { not days.is_empty() }
  claim every played in all { result.has(played.pupil_id) }

  var overs = Map<Text, List<Size>>()
  for played in all {
    overs.get_or_insert(played.pupil_id, []).push(played.over_best)
  }

  overs
}

fn unsorted_standings(db: State, all: [Played]) -> List<Standing> {
  claim lists_each_pupil(db, all, result)
  claim has_right_places(result)

  overs = overs_by_pupil(all)
  everyones_stars = overs.map((_, days) => stars_of(days))
  standings = overs.map((pupil_id, days) => {
    stars = stars_of(days)
    Standing {
      pupil_id,
      name: account.name_of(db, pupil_id),
      place: ranking.place(stars, everyones_stars),
      stars,
      days_played: days.size,
      perfect_days: days.count(over => over == 0),
      average_over: F64(days.sum(over => Int(over))) / F64(days.size),
    }
  })

  prove everyones_stars.size == standings.size
  prove every i in 0..standings.size { everyones_stars[i] == standings[i].stars }
  prove everyones_stars == standings.map(standing => standing.stars)
  prove every standing in standings {
    standing.place == 1 + everyones_stars.count(other => other > standing.stars)
  }

  standings
}

fn stars_of(overs: [Size]) -> Int {
  claim result == overs.sum(over => stars_for(over))

  overs.sum(over => ranking.stars(over))
}

fn in_order(standings: [Standing]) -> List<Standing> {
  proved require has_right_places(standings)
  claim is_permutation(result, standings)
  claim is_placed(result)

  standings.sorted_by(standing => (standing.place, text_order.sort_key(standing.name)))
}
