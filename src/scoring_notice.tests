// Scoring's notice of each open day that keeps its own costs.
import test_tabs { BrowserTab, css }
import server/scenarios { becomes_true, wait }
import ../share/costs { Costs, usual_costs }
import ./account { signed_in }
import ./days { Hours }
import ./entries { enter }
import ./main { play }
import ./melodies { c_major_scale }
import ./people { enrolled }
import ./planning { march, set_melody }
import ./studio { ask_for_zone, change_settings, TimeZone }

const new_costs = Costs { ..usual_costs, crossing: 9, lift: 1 }

fn set_two_days() {
  set_melody(march(1), c_major_scale)
  set_melody(march(2), "C4 G4 A4 B4")
}

fn prices(tab: BrowserTab) -> Text { tab.texts(css(".price")).join(" ") }

test "Scoring names an open day that keeps its own costs, until it ends" with scenarios, test_tabs {
  play(() => {
    (ann, bo) = (enrolled("Ann"), enrolled("Bo"))
    set_two_days()
    enter(ann, [1, 2, 3, 1, 2, 3, 4, 5])
    change_settings(costs: new_costs)
    tab = bo.open_tab("/scoring")
    expect prices(tab) == "2 9 3 1 1"
    expect tab.texts(css(".alert"))
      == ["The puzzle for March 1, 2027 keeps its own costs, which differ from those below."]
    expect signed_in("teacher").open_tab("/scoring").texts(css(".alert"))
      == tab.texts(css(".alert"))
    tab.click(css(".alert a"))
    expect tab.address() == "/days/2027-03-01" and prices(tab) == "2 2 3 5 1"

    tab.close()
    wait(march(2).start_of_day() - 5s - Clock.now())
    late = bo.open_tab("/scoring")
    expect late.count(css(".alert")) == 1
    expect becomes_true(15s, () => late.count(css(".alert")) == 0)
  })
}

test "Scoring names no day if the costs changed before anyone handed in" with scenarios, test_tabs {
  play(() => {
    set_two_days()
    change_settings(costs: new_costs)
    tab = enrolled("Bo").open_tab("/scoring")
    expect prices(tab) == "2 9 3 1 1" and tab.count(css(".alert")) == 0
    tab.click("Today")
    expect prices(tab) == "2 9 3 1 1"
  })
}

test "the notice goes, with no reload, when the costs are set back" with scenarios, test_tabs {
  play(() => {
    set_melody(march(1), "C4 D4 E4 F4")
    enter(enrolled("Ann"), [1, 2, 3, 4])
    change_settings(costs: Costs { ..usual_costs, lift: 1 })
    tab = enrolled("Bo").open_tab("/scoring")
    expect prices(tab) == "2 2 3 1 1" and tab.texts(css(".alert a")) == ["March 1, 2027"]
    change_settings(costs: usual_costs)
    expect becomes_true(5s, () => prices(tab) == "2 2 3 5 1")
    expect tab.count(css(".alert")) == 0
  })
}

test "with two days open, Scoring names both, and only one has today's costs"
    with scenarios, test_tabs {
  play(() => {
    ann = enrolled("Ann")
    for day in [1, 2] { set_melody(march(day)) }
    enter(ann, [1, 2, 3, 5])
    wait(7h)
    change_settings(costs: Costs { ..usual_costs, lift: 6 }, zone_name: "Asia/Tokyo")
    enter(ann, [1, 2, 3, 5])
    change_settings(costs: Costs { ..usual_costs, lift: 7 })

    tab = ann.open_tab("/scoring")
    expect tab.texts(css(".alert a")) == ["March 1, 2027", "March 2, 2027"]
    for (day, heading, lift) in [(1, "This day's costs", "5"), (2, "Today's costs", "6")] {
      tab.visit("/days/{march(day)}")
      expect tab.is_visible(heading) and tab.texts(css(".price"))[3] == lift
    }
  })
}

type Lift = Int where 4 <= it <= 5
type Change = entry | lift(Lift) | zone(TimeZone) | later(Hours)

// A pupil has to be able to tell each puzzle's costs from what the screens say.
fn check_scoring_after(changes: [Change]) {
  (ann, bo) = (enrolled("Ann"), enrolled("Bo"))
  dates = march(1).through(march(4))
  for date in dates { set_melody(date) }
  for change in changes {
    match change {
      :entry => {
        if ann.send(Server.days.show(none)).puzzle?.phase == :open { enter(ann, [1, 2, 3, 5]) }
      }
      :lift(lift) => change_settings(costs: Costs { ..usual_costs, lift })
      :zone(zone) => ask_for_zone(zone)
      :later(hours) => wait(1h * hours)
    }
  }

  tab = bo.open_tab("/scoring")
  listed = tab.texts(css(".price"))
  linked = dates.filter(date => tab.count(css(".alert a[href='/days/{date}']")) == 1)
  expect tab.count(css(".alert")) == linked.size
  for date in dates {
    if bo.send(Server.days.show(date)).puzzle?.phase != :open {
      expect not linked.has(date)
      continue
    }

    tab.visit("/days/{date}")
    expect linked.has(date) == (tab.texts(css(".price")) != listed)
    expect tab.is_visible("Today's costs") == tab.has_text(css(".eyebrow"), "Today")
  }
}

test "Scoring lists each open day's costs, or else links to it" (changes: [Change; 6])
    with scenarios, test_tabs {
  set_time_limit(2m)
  play(() => check_scoring_after(changes))
}

// The drawn changes seldom lead to a refusal. Midnight in the far east is 10:00 UTC.
test "Scoring is still right after a zone is refused" with scenarios, test_tabs {
  play(() => {
    check_scoring_after([:later(2), :zone(:far_east), :entry, :lift(4)])
    expect signed_in("teacher").send(Server.studio.settings()).zone_name == "UTC"
  })
}
