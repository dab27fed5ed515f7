// The teacher's list of who has handed in, on her Today screen.
import test_tabs { css }
import server/scenarios { becomes_true, wait }
import ./account { joined, signed_in }
import ./entries { enter }
import ./main { play }
import ./people { enrolled, id_of }
import ./planning { march, set_melody }
import ./results { outcome_on }
import ./standings

test "the teacher sees who has handed in" with scenarios, test_tabs {
  play(() => {
    (_, bo, _, _) = (enrolled("ann"), enrolled("bo"), enrolled("cy"), joined("mal"))
    set_melody(march(1))
    tab = signed_in("teacher").open_tab("/")
    enter(bo, [1, 2, 3, 5])
    expect becomes_true(5s, () => tab.is_visible("1 of 3 handed in"))
    expect tab.texts(css(".register .status")) == ["Not yet", "Handed in", "Not yet"]
    expect not tab.is_visible("Change the melody") and tab.count(css(".finger-chip")) == 0
  })
}

test "a pupil who is disabled is listed, and scored, only if they had handed in"
    with scenarios, test_tabs {
  play(() => {
    (_, bo, _, teacher) = (enrolled("Ann"), enrolled("Bo"), enrolled("Cy"), signed_in("teacher"))
    set_melody(march(1), "C4 D4 E4 F4")
    enter(bo, [1, 2, 3, 3])
    for name in ["Bo", "Cy"] {
      teacher.send(Server.people.set_disabled(id_of(teacher, name), true))
    }

    tab = teacher.open_tab("/")
    expect tab.is_visible("1 of 2 handed in")
    expect tab.texts(css(".register li > :is(div, .status)"))
      == ["Ann", "Not yet", "Bo", "Handed in"]

    tab.close()
    wait(24h)
    board = outcome_on(teacher, 1).board
    expect board.map(it => (it.name, it.place, it.total, it.best_total, it.stars))
      == [("Bo", 1, 5, 0, 5)]
    expect teacher.send(Server.standings.list(:ever)).map(it => (it.name, it.stars)) == [("Bo", 5)]
  })
}
