import test_tabs { css }
import server/scenarios { becomes_true, wait }
import ./entries { enter }
import ./main { play }
import ./people { enrolled }
import ./planning { march, set_melody }
import ./studio { change_settings }

test "Today leads to an earlier day for as long as that's open too" with scenarios, test_tabs {
  play(() => {
    (ann, bo) = (enrolled("Ann"), enrolled("Bo"))
    set_melody(march(1))
    set_melody(march(2), "C4 D4 E4 F4", title: "Steps")
    enter(ann, [1, 2, 3, 5])
    wait(7h)
    change_settings(zone_name: "Asia/Tokyo")

    tab = bo.open_tab("/")
    expect tab.texts(css("h1")) == ["Steps"]
    expect tab.texts(css(".also-open span")) == ["“Arpeggio”, for Mar 1, 2027, is still open."]
    tab.click(css(".also-open"))
    for finger in [1, 2, 4, 5] { tab.click("Finger {finger}") }
    tab.click("Hand in")
    expect bo.send(Server.days.show(march(1))).entry?.fingers == [1, 2, 4, 5]

    tab.click("Today")
    wait(7h + 59m)
    expect tab.count(css(".also-open")) == 1
    expect becomes_true(70s, () => tab.count(css(".also-open")) == 0)
    expect tab.texts(css("h1")) == ["Steps"]
  })
}
