// The studio's costs and time zone, and the days that follow from them.
import calls { Edit }
import time { Date }
import tzdata
import zone { Zone }
import server/backend { Now, Staff, User }
import ../share/costs { Costs }
import ./access
import ./state { State, Studio }

pub data Settings { costs: Costs, zone_name: Text }

fn Settings.new(studio: Studio) -> Settings {
  Settings { costs: studio.costs, zone_name: studio.zone_name }
}

export query settings(user: User, db: State) -> Settings {
  access.check_in_studio(db, user)
  Settings(db.studio)
}

export query zone_names(_: Staff) -> List<Text> { tzdata.names() }

export mutation update(_: Staff, edit db: State, change: Edit<Settings>) -> Settings {
  Settings { costs, zone_name } = change.over(Settings(db.studio))
  if tzdata.load(zone_name) is none {
    fail calls.invalid("“{zone_name}” isn't a time zone. Pick one from the list.")
  }

  db.studio = Studio { costs, zone_name }
  Settings(db.studio)
}

pub fn today(studio: Studio, now: Moment) -> Date { zone_of(studio).to_local(now).date }

fn zone_of(studio: Studio) -> Zone {
  tzdata.load(studio.zone_name) else panic("only a known zone is saved")
}
