// The studio's standings, over many days.
import fields
import time { Date }
import server/backend { Now, User }
import ./access
import ./account
import ./ranking
import ./state { State }
import ./studio

// `days` counts back from yesterday, since today isn't over.
pub table Period | label: Str     | days: Int? {
  week           | "Last 7 days"  | 7
  month          | "Last 30 days" | 30
  ever           | "All time"     | none
}

pub data Standing {
  key pupil_id: Text,
  name: Text,
  place: Int,
  stars: Int,
  days_played: Int,
  perfect_days: Int,
  average_over: F64,
}

pub Standing is fields.Fields

// Lists each pupil who has a result in the period, from first place to last.
export query list(user: User, db: State, now: Now, period: Period) -> List<Standing> {
  access.check_in_studio(db, user)
  overs = overs_since(db, first_day(period, studio.today(db.studio, now)))
  everyones_stars = overs.map((_, days) => days.sum(over => ranking.stars(over)))
  standings = overs.map((pupil_id, days) => {
    stars = days.sum(over => ranking.stars(over))
    Standing {
      pupil_id,
      name: account.name_of(db, pupil_id),
      place: ranking.place(stars, everyones_stars),
      stars,
      days_played: days.size,
      perfect_days: days.count(over => over == 0),
      average_over: F64(days.sum()) / F64(days.size),
    }
  })

  standings.sorted_by(standing => (standing.place, standing.name[..]))
}

fn first_day(period: Period, today: Date) -> Date {
  days = period.days else return time.date(Moment.epoch())
  today.plus_days(-days) else panic("the clock is before the year 1")
}

// How far each pupil was over their best, on each day that they played.
fn overs_since(db: State, first: Date) -> Map<Text, List<Int>> {
  var overs = Map<Text, List<Int>>()
  for row in db.results.all().from((first, "")) {
    overs.get_or_insert(row.key().1, []).push(row.value().over_best())
  }

  overs
}
