import test_tabs { css }
import server/scenarios { wait }
import ./account { joined, signed_in }
import ./entries { enter }
import ./main { play }
import ./people { enrolled }
import ./planning { march, set_melody }
import ./results { play_first_day }

test "a pupil's calendar has their own stars, and nothing of later days" with scenarios, test_tabs {
  play(() => {
    bo = copy play_first_day()[1]
    for day in 2..=4 { set_melody(march(day), title: "Tune {day}") }
    wait(48h)
    tab = bo.open_tab("/calendar")
    expect tab.texts(css("h1")) == ["March 2027"] and tab.count(css(".month li")) == 31
    expect tab.texts(css(".month .title")) == ["Arpeggio", "Tune 2", "Tune 3"]
    expect tab.texts(css(".month .detail")) == ["6", "Missed", "Play now"]
    expect tab.texts(css(".today .day-number")) == ["3"]

    enter(bo, [1, 2, 3, 5])
    tab.reload()
    expect tab.texts(css(".month .detail")) == ["6", "Missed", "Handed in"]
    expect joined("mal").send(Server.calendar.month(none)) fails e and e.kind is :forbidden
  })
}

test "the teacher's calendar has every melody, and leads to an empty day's editor"
    with scenarios, test_tabs {
  play(() => {
    _ = play_first_day()
    for day in [2, 31] { set_melody(march(day), title: "Tune {day}") }
    wait(24h)
    tab = signed_in("teacher").open_tab("/calendar")
    expect tab.texts(css(".month .title")) == ["Arpeggio", "Tune 2", "Tune 31"]
    expect tab.texts(css(".month .detail")) == ["4 entries", "0 entries", "Planned"]
    tab.click("Next month")
    tab.click("Add a melody for Apr 30, 2027")
    expect tab.address() == "/plan/2027-04-30"
  })
}

test "a month starts under its own weekday" with scenarios, test_tabs {
  play(() => {
    (around, column) = each(("2027-03-15", 1), ("2027-04-15", 4), ("2027-08-01", 7))
    tab = enrolled("ann").open_tab("/calendar?around={around}")
    expect tab.attribute(css(".month"), "data-first-column") == "{column}"
  })
}
