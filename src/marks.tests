// Breaks and given fingers, from the teacher's editor to the pupil's review.
import test_tabs { BrowserTab, css }
import server/scenarios { wait }
import ./account { signed_in }
import ./entries { enter }
import ./main { play }
import ./people { enrolled }
import ./planning { march, set_melody }

// ## Breaks

fn has_one_break_after(tab: BrowserTab, number: Int) -> Bool {
  tab.count(css(".break")) == 1 and tab.count(css("#note-{number - 1} + .break")) == 1
}

test "every staff shows a break, which takes no finger" with scenarios, test_tabs {
  play(() => {
    (ann, teacher) = (enrolled("Ann"), signed_in("teacher"))
    for day in [1, 3] { set_melody(march(day), "C4 D4 / F4 G4") }
    (tab, office) = (ann.open_tab("/days/2027-03-01"), teacher.open_tab("/plan/2027-03-01"))
    expect has_one_break_after(office, 2) and office.is_visible("4 of 24 notes")
    office.visit("/")
    expect has_one_break_after(office, 2) and has_one_break_after(tab, 2)
    expect tab.is_visible("4 notes to go.")
    enter(ann, [1, 2, 2, 3])
    office.close()
    tab.close()

    // The review, and then the melody alone while it's open again.
    for chips in [8, 0] {
      wait(24h)
      later = ann.open_tab("/days/2027-03-01")
      expect has_one_break_after(later, 2) and later.count(css(".finger-chip")) == chips
      later.close()
    }
  })
}

test "Listen pauses at a break" with scenarios, test_tabs {
  play(() => {
    ann = enrolled("Ann")
    set_melody(march(1), "C4 D4 / F4 G4")
    tab = ann.open_tab("/")
    tab.click("Mute")
    tab.click("Listen")
    wait(200ms)
    for name in ["C4", "D4", "D4", "F4", "G4"] {
      expect tab.texts(css(".note[aria-current] .note-name")) == [name]
      wait(450ms)
    }
  })
}

test "Remove last note takes a note, and the break after it" with scenarios, test_tabs {
  play(() => {
    tab = signed_in("teacher").open_tab("/plan/2027-03-02")
    tab.type("Notes", "C4 D4/E4/F4")
    for left in ["C4 D4 / E4 /", "C4 D4 /", "C4"] {
      tab.click("Remove last note")
      expect tab.value("Notes") == left
    }
  })
}
