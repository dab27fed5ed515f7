// Listen shows each note as it sounds, and leaves the chosen note alone.
import test_tabs { BrowserTab, css }
import server/scenarios { TestClient, wait }
import ./account { signed_in }
import ./entries { enter }
import ./main { play }
import ./marks { chips }
import ./people { enrolled }
import ./planning { march, set_melody }

const scale = "C4 D4 E4 F4 G4 A4 B4 C5"
const beat = 450ms

fn open_muted(person: TestClient, address: Str) -> BrowserTab {
  tab = person.open_tab(address)
  tab.click("Mute")  // Sound needs a real browser, which is slower.
  tab
}

fn lit_note(tab: BrowserTab) -> Text { tab.texts(css(".note[aria-current] .note-name")).join(" ") }

fn choose(tab: BrowserTab, fingers: [Int]) {
  for finger in fingers { tab.click("Finger {finger}") }
}

// Leaves it playing, halfway through the note with this number.
fn listen_until(tab: BrowserTab, number: Int) {
  tab.click("Listen")
  wait(beat * number - 225ms)
}

fn listen_to_the_end(tab: BrowserTab) {
  tab.click("Listen")
  wait(10s)
}

test "a pupil who listens first starts from the first note" with scenarios, test_tabs {
  play(() => {
    set_melody(march(1), scale)
    tab = open_muted(enrolled("Ann"), "/")
    listen_to_the_end(tab)
    choose(tab, [1, 2, 3, 1, 2, 3, 4, 5])
    expect chips(tab) == "12312345" and tab.is_visible("Ready to hand in.")
  })
}

test "a pupil keeps their place if they stop Listen, or choose while it plays"
    with scenarios, test_tabs {
  play(() => {
    set_melody(march(1), scale)
    tab = open_muted(enrolled("Bo"), "/")
    choose(tab, [1, 2, 3])
    listen_until(tab, 6)
    expect lit_note(tab) == "A4"
    tab.click("Stop")
    choose(tab, [1])
    expect chips(tab) == "1231____"

    listen_until(tab, 2)
    expect lit_note(tab) == "D4"
    choose(tab, [2])
    expect tab.is_visible("Listen")
      and chips(tab) == "12312___"
      and tab.is_visible("3 notes to go.")
  })
}

test "a try keeps its place through Listen" with scenarios, test_tabs {
  play(() => {
    ann = enrolled("Ann")
    set_melody(march(1), scale)
    enter(ann, [1, 2, 3, 4, 5, 5, 5, 5])
    wait(24h)
    tab = open_muted(ann, "/days/2027-03-01?trying=true")
    tab.click("Note 6, A4")
    listen_to_the_end(tab)
    choose(tab, [1, 2, 3])
    expect chips(tab) == "12345123" and tab.texts(css(".total .cost")) == ["5"]
  })
}

test "after Listen, the editor marks the last note or the one that was picked"
    with scenarios, test_tabs {
  play(() => {
    tab = open_muted(signed_in("teacher"), "/plan/2027-03-01")
    tab.type("Notes", "C4 D4 E4 F4")
    listen_to_the_end(tab)
    tab.type("Notes", "C4 D4 E4 F4 G4 A4")
    tab.click("Give finger 3")
    expect tab.value("Notes") == "C4 D4 E4 F4 G4 A4-3"

    tab.click("Note 2, D4")
    listen_to_the_end(tab)
    tab.click("Give finger 2")
    expect tab.value("Notes") == "C4 D4-2 E4 F4 G4 A4-3"
  })
}
