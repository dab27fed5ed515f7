// Which note each screen starts on.
import test_tabs
import server/scenarios { TestClient, wait }
import ./account { signed_in }
import ./entries { enter }
import ./main { play }
import ./people { enrolled }
import ./planning { march, set_melody }
import ./screens { lit_note }

fn opens_on(person: TestClient, address: Str) -> Text {
  tab = person.open_tab(address)
  note = lit_note(tab)
  tab.close()
  note
}

test "each screen opens on its own note, and a hidden day on none" with scenarios, test_tabs {
  play(() => {
    (ann, bo, teacher) = (enrolled("Ann"), enrolled("Bo"), signed_in("teacher"))
    for day in [1, 3] { set_melody(march(day), "C4-1 D4 E4 F4 G4") }
    expect opens_on(ann, "/") == "D4"
    expect opens_on(teacher, "/") == "C4"
    expect opens_on(teacher, "/plan/2027-03-01") == "G4"

    enter(ann, [1, 2, 3, 3, 4])
    wait(24h)
    expect opens_on(ann, "/days/2027-03-01") == "F4"
    expect opens_on(ann, "/days/2027-03-01?trying=true") == "D4"
    expect opens_on(bo, "/days/2027-03-01") == "C4"

    wait(24h)
    hidden = ann.open_tab("/days/2027-03-01")
    expect hidden.is_visible("Note 1, C4") and lit_note(hidden) == ""
  })
}
