import test_tabs { css }
import server/scenarios { becomes_true, wait }
import ../share/costs { usual_costs }
import ./entries { enter }
import ./main { play }
import ./people { enrolled }
import ./planning { march, set_melody }
import ./screens { choose }
import ./studio { change_settings }

test "Today leads to an earlier day for as long as that's open too" with scenarios, test_tabs {
  play(() => {
    (ann, bo) = (enrolled("Ann"), enrolled("Bo"))
    set_melody(march(1))
    set_melody(march(2), "C4 D4 E4 F4", title: "Steps")
    enter(ann, [1, 2, 3, 5])
    wait(7h)
    change_settings(zone_name: "Asia/Tokyo")

    tab = bo.open_tab("/")
    expect tab.texts(css("h1")) == ["Steps"]
    expect tab.texts(css(".also-open span")) == ["“Arpeggio”, for Mar 1, 2027, is still open."]
    tab.click(css(".also-open"))
    choose(tab, [1, 2, 4, 5])
    tab.click("Hand in")
    expect bo.send(Server.days.show(march(1))).entry?.fingers == [1, 2, 4, 5]

    tab.close()
    wait(march(2).start_of_day() - 5s - Clock.now())
    late = bo.open_tab("/")
    expect late.count(css(".also-open")) == 1
    expect becomes_true(15s, () => late.count(css(".also-open")) == 0)
    expect late.texts(css("h1")) == ["Steps"]
  })
}

table Place | zone_name: Str {
  far_east  | "Pacific/Kiritimati"
  far_west  | "Pacific/Pago_Pago"
  east      | "Asia/Tokyo"
  middle    | "UTC"
}

type Hours = Int where 1 <= it <= 20

// A move to the west can leave a day open that's later than today.
test "Today offers just the days that are open, however the studio moves" (
  moves: [(Hours, Place); 3],
) with scenarios, test_tabs {
  set_time_limit(2m)
  play(() => {
    (ann, bo) = (enrolled("Ann"), enrolled("Bo"))
    dates = march(1).through(march(5))
    for date in dates { set_melody(date, title: puzzles.Title("{date}")) }
    for (hours, place) in moves {
      wait(1h * hours)
      if ann.send(Server.days.show(none)).puzzle?.phase == :open { enter(ann, [1, 2, 3, 5]) }
      change_settings(zone_name: place.zone_name) catch e { expect e.message.contains("would end") }

      tab = bo.open_tab("/")
      for date in dates {
        is_on_screen = tab.texts(css("h1")) == ["{date}"] and tab.is_visible("Hand in")
        links = tab.count(css(".also-open[href='/days/{date}']"), showing: "“{date}”")
        is_open = bo.send(Server.days.show(date)).puzzle?.phase == :open
        expect links + Int(is_on_screen) == Int(is_open)
      }

      tab.close()
    }
  })
}

type Lift = Int where 4 <= it <= 5
type Change = entry | lift(Lift) | zone(Place) | later(Hours)

// A pupil has to be able to tell each puzzle's costs from what the screens say.
test "Scoring lists each open day's costs, or else links to it" (changes: [Change; 6])
    with scenarios, test_tabs {
  set_time_limit(2m)
  play(() => {
    (ann, bo) = (enrolled("Ann"), enrolled("Bo"))
    dates = march(1).through(march(4))
    for date in dates { set_melody(date) }
    for change in changes {
      match change {
        :entry => {
          if ann.send(Server.days.show(none)).puzzle?.phase == :open { enter(ann, [1, 2, 3, 5]) }
        }
        :lift(lift) => change_settings(costs: Costs { ..usual_costs, lift })
        :zone(place) => {
          change_settings(zone_name: place.zone_name) catch e {
            expect e.message.contains("would end")
          }
        }
        :later(hours) => wait(1h * hours)
      }
    }

    tab = bo.open_tab("/scoring")
    listed = tab.texts(css(".price"))
    linked = dates.filter(date => tab.count(css(".alert a[href='/days/{date}']")) == 1)
    expect tab.count(css(".alert")) == linked.size
    for date in dates {
      if bo.send(Server.days.show(date)).puzzle?.phase != :open {
        expect not linked.has(date)
        continue
      }

      tab.visit("/days/{date}")
      expect linked.has(date) == (tab.texts(css(".price")) != listed)
      expect tab.is_visible("Today's costs") == tab.has_text(css(".eyebrow"), "Today")
    }
  })
}

test "with two days open, Scoring names both, and only one has today's costs"
    with scenarios, test_tabs {
  play(() => {
    ann = enrolled("Ann")
    for day in [1, 2] { set_melody(march(day)) }
    enter(ann, [1, 2, 3, 5])
    wait(7h)
    change_settings(costs: Costs { ..usual_costs, lift: 6 }, zone_name: "Asia/Tokyo")
    enter(ann, [1, 2, 3, 5])
    change_settings(costs: Costs { ..usual_costs, lift: 7 })

    tab = ann.open_tab("/scoring")
    expect tab.texts(css(".alert a")) == ["March 1, 2027", "March 2, 2027"]
    for (day, heading, lift) in [(1, "This day's costs", "5"), (2, "Today's costs", "6")] {
      tab.visit("/days/{march(day)}")
      expect tab.is_visible(heading) and tab.texts(css(".price"))[3] == lift
    }
  })
}
