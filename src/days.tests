import test_tabs { css }
import server/scenarios { becomes_true, wait }
import ./entries { enter }
import ./main { play }
import ./people { enrolled }
import ./planning { march, set_melody }
import ./screens { choose }
import ./studio { ask_for_zone, change_settings, TimeZone }

test "Today leads to an earlier day for as long as that's open too" with scenarios, test_tabs {
  play(() => {
    (ann, bo) = (enrolled("Ann"), enrolled("Bo"))
    set_melody(march(1))
    set_melody(march(2), "C4 D4 E4 F4", title: "Steps")
    enter(ann, [1, 2, 3, 5])
    wait(7h)
    change_settings(zone_name: "Asia/Tokyo")

    tab = bo.open_tab("/")
    expect tab.texts(css("h1")) == ["Steps"]
    expect tab.texts(css(".also-open span")) == ["“Arpeggio”, for Mar 1, 2027, is still open."]
    tab.click(css(".also-open"))
    choose(tab, [1, 2, 4, 5])
    tab.click("Hand in")
    expect bo.send(Server.days.show(march(1))).entry?.fingers == [1, 2, 4, 5]

    tab.close()
    wait(march(2).start_of_day() - 5s - Clock.now())
    late = bo.open_tab("/")
    expect late.count(css(".also-open")) == 1
    expect becomes_true(15s, () => late.count(css(".also-open")) == 0)
    expect late.texts(css("h1")) == ["Steps"]
  })
}

pub type Hours = Int where 1 <= it <= 20

// A move to the west can leave a day open that's later than today.
test "Today offers just the days that are open, however the studio moves" (
  moves: [(Hours, TimeZone); 3],
) with scenarios, test_tabs {
  set_time_limit(2m)
  play(() => {
    (ann, bo) = (enrolled("Ann"), enrolled("Bo"))
    dates = march(1).through(march(5))
    for date in dates { set_melody(date, title: puzzles.Title("{date}")) }
    for (hours, zone) in moves {
      wait(1h * hours)
      if ann.send(Server.days.show(none)).puzzle?.phase == :open { enter(ann, [1, 2, 3, 5]) }
      ask_for_zone(zone)

      tab = bo.open_tab("/")
      for date in dates {
        is_on_screen = tab.texts(css("h1")) == ["{date}"] and tab.is_visible("Hand in")
        links = tab.count(css(".also-open[href='/days/{date}']"), showing: "“{date}”")
        is_open = bo.send(Server.days.show(date)).puzzle?.phase == :open
        expect links + Int(is_on_screen) == Int(is_open)
      }

      tab.close()
    }
  })
}
