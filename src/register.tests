// The teacher's list of who has handed in, on her Today screen.
import test_tabs { css }
import server/scenarios { becomes_true }
import ./account { joined, signed_in }
import ./entries { enter }
import ./main { play }
import ./people { enrolled }
import ./planning { march, set_melody }

test "the teacher sees who has handed in" with scenarios, test_tabs {
  play(() => {
    (_, bo, _, _) = (enrolled("ann"), enrolled("bo"), enrolled("cy"), joined("mal"))
    set_melody(march(1))
    tab = signed_in("teacher").open_tab("/")
    enter(bo, [1, 2, 3, 5])
    expect becomes_true(5s, () => tab.is_visible("1 of 3 handed in"))
    expect tab.texts(css(".register .status")) == ["Not yet", "Handed in", "Not yet"]
    expect not tab.is_visible("Change the melody") and tab.count(css(".finger-chip")) == 0
  })
}
