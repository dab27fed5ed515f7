// A studio that an earlier release saved has to open as it was.
import calls { Seen }
import server/scenarios { wait }
import ../share/costs { Costs, usual_costs }
import ./account { signed_in }
import ./days
import ./main { play_on }
import ./planning { march }
import ./results { own_review, stars_on }
import ./standings
import ./studio { change_settings }
import ./tries

// A scene wrote this store with the last release that had no finger change, and left the settings
// alone. The first three days of March have C4 D4 D4 E4. Ann handed in 1 2 1 2 on the first, which
// has been marked, and again on the second.
const old_store: [u8] = embed "../test/data/before_finger_changes.store"

test "a studio from before finger changes had a price keeps its days, entries and stars"
    with scenarios {
  play_on([("data/state.1", old_store)], () => {
    wait(25h)
    (ann, teacher) = (signed_in("Ann"), signed_in("teacher"))
    old_costs = Costs { ..usual_costs, finger_change: 0 }
    expect ann.send(Server.studio.settings()).costs == old_costs
    for day in 1..=3 {
      expect teacher.send(Server.days.show(march(day))).puzzle?.costs == old_costs
      expect teacher.send(Server.planning.plan(march(day))).tune?.notes == "C4 D4 D4 E4"
    }

    expect ann.send(Server.days.show(march(2))).entry?.fingers == [1, 2, 1, 2]
    change_settings(costs: Costs { ..old_costs, finger_change: 3 })
    prices = [1, 2, 3].map(
      day => teacher.send(Server.days.show(march(day))).puzzle?.costs.finger_change else never
    )
    expect prices == [0, 0, 3]

    // While it's open, the third would hide the other two.
    tune = teacher.send(Server.planning.plan(march(3))).tune else never
    teacher.send(Server.planning.remove(march(3), Seen.of(tune)))
    wait(24h)
    for day in [1, 2] {
      played = own_review(ann, day).played else never
      expect played.fingers == [1, 2, 1, 2] and played.charges.is_empty() and played.total == 0
      expect ann.send(Server.tries.score(march(day), played.fingers)).scored == played
      expect stars_on(ann, day) == [10]
    }

    expect ann.send(Server.standings.list(:ever)).map(it => it.stars) == [20]
  })
}
