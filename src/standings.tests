import test_tabs { BrowserTab, css }
import server/scenarios { TestClient, anonymous, checkpoint, wait }
import ../share/costs { Scored }
import ../share/reach { HandSize }
import ./account { joined, mailed_code, signed_in, UserName }
import ./entries { enter }
import ./main { play }
import ./people { enrolled, measure }
import ./planning { march, set_melody }
import ./reset
import ./results { outcome_on, play_first_day }
import ./state { Result }
import ./studio { change_settings }

// On the first day Ann and Di earn 10 stars, Bo 6 and Cy 1. On the second, Bo earns 10, and Cy, who
// is 4 over, earns 6.
fn play_two_days() -> List<TestClient> {
  pupils = play_first_day()
  set_melody(march(2))
  wait(24h)
  enter(pupils[1], [1, 2, 3, 5])
  enter(pupils[2], [1, 2, 4, 5])
  pupils
}

fn stars_in(period: Period) -> List<Int> {
  signed_in("teacher").send(Server.standings.list(period)).map(it => it.stars)
}

fn column(tab: BrowserTab, number: Int) -> List<Text> {
  tab.texts(css("tbody td:nth-child({number})"))
}

test "the standings add up each pupil's stars for the days that are over"
    with scenarios, test_tabs {
  play(() => {
    ann = copy play_two_days()[0]
    expect ann.send(Server.standings.list(:ever)).map(it => it.stars) == [10, 10, 6, 1]
    wait(24h)
    tab = ann.open_tab("/standings")
    expect tab.texts(css("tbody .name")) == ["Bo", "Ann", "Di", "Cy"]
    expect tab.texts(css("tbody .place")) == ["1", "2", "2", "4"]
    expect column(tab, 2) == ["2", "1", "1", "2"]
    expect column(tab, 3) == ["1", "1", "1", "0"]
    expect column(tab, 4) == ["2.0", "0.0", "0.0", "8.5"]
    expect column(tab, 5) == ["16", "10", "10", "7"]
    expect tab.texts(css(".podium .name")) == ["Bo", "Ann", "Di"]
    expect tab.texts(css(".podium .stars")) == ["16", "10", "10"]
  })
}

test "a day leaves the last 7 days on the eighth day after it" with scenarios, test_tabs {
  play(() => {
    ann = copy play_two_days()[0]
    wait(24h * 6)
    expect ann.send(Server.standings.list(:week)).size == 4
    wait(24h)
    tab = ann.open_tab("/standings")
    expect tab.texts(css("tbody .name")) == ["Bo", "Cy"] and column(tab, 5) == ["10", "6"]
    tab.click("Last 30 days")
    expect column(tab, 5) == ["16", "10", "10", "7"]
  })
}

test "a day leaves the last 30 days on the 31st day after it, and never leaves all time"
    with scenarios {
  play(() => {
    _ = play_two_days()
    wait(march(31).start_of_day() + 23h + 59m - Clock.now())
    expect stars_in(:month) == [16, 10, 10, 7]
    wait(1m)
    expect stars_in(:month) == [10, 6]
    wait(24h)
    expect stars_in(:month).is_empty()
    wait(24h * 400)
    expect stars_in(:ever) == [16, 10, 10, 7]
  })
}

type DaysFrom2000 = Int where 0 <= it <= 73000

// The scenes are all in one month, and the proofs don't know how the store orders dates.
test "a period finds just its own days, across the end of any month or year" (
  offset: DaysFrom2000,
) {
  today = Date { year: 2000, month: 1, day: 1 }.plus_days(offset) else never
  free = Scored { fingers: [], charges: [], total: 0 }
  var db = State {}
  for days_ago in 1..=400 {
    marked = Result { reach: HandSize.small.reach, played: free, best: free }
    db.results.put((today.plus_days(-days_ago) else never, "ann"), marked)
  }

  for (period, days) in [(Period.week, 7), (:month, 30), (:ever, 400)] {
    found = played_in(db, period, today).map(it => time.days_between(it.date, today))
    expect found.sorted() == List.filled_by(days, i => i + 1)
  }
}

test "the last 7 days go by the studio's midnight" with scenarios {
  play(() => {
    _ = play_two_days()
    wait(24h)
    change_settings(zone_name: "Asia/Tokyo")
    wait(march(8).start_of_day() + 14h + 59m - Clock.now())
    expect stars_in(:week) == [16, 10, 10, 7]
    wait(1m)
    expect stars_in(:week) == [10, 6]
  })
}

test "tied pupils are listed by name, whatever its case or accents" with scenarios {
  play(() => {
    teacher = signed_in("teacher")
    set_melody(march(1))
    for i, name in ["Zoe", "Émile", "ann", "Bo"] {
      since = checkpoint()
      teacher.send(Server.people.invite(UserName(name), "p{i}@example.com", :pupil))
      anonymous().send(Server.reset.set_password(mailed_code("p{i}", since), "a-password"))
      pupil = signed_in("p{i}")
      measure(pupil, HandSize.medium.reach)
      enter(pupil, [1, 2, 3, 5])
    }

    wait(15h)
    listed = if each(true, false) {
      teacher.send(Server.standings.list(:ever)).map(it => it.name)
    } else {
      outcome_on(teacher, 1).board.map(it => it.name)
    }

    expect listed == ["ann", "Bo", "Émile", "Zoe"]
  })
}

test "the standings start empty, and are only for the studio" with scenarios, test_tabs {
  play(() => {
    expect enrolled("ann").open_tab("/standings").has_text(css("main"), "No stars have been earned")
    expect signed_in("teacher").send(Server.standings.list(:ever)).is_empty()
    expect joined("mal").send(Server.standings.list(:ever)) fails e and e.kind is :forbidden
  })
}
