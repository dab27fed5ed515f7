// When the fingers that a pupil hasn't handed in are kept, and when they're dropped.
import test_tabs { BrowserTab, css }
import server/scenarios { TestClient, becomes_true, wait }
import ../share/reach { Finger }
import ./entries { enter, entry_of }
import ./main { play }
import ./people { enrolled }
import ./planning { march, set_melody }
import ./screens { chips, choose, lit_note, open_muted, says_handed_in, status }
import ./studio { change_settings }

test "fingers are kept through a new title, but not through a reload or new notes"
    with scenarios, test_tabs {
  play(() => {
    set_melody(march(1), "C4 D4 E4 F4")
    tab = open_muted(enrolled("Ann"), "/")
    choose(tab, [1, 2])
    set_melody(march(1), "C4 D4 E4 F4", title: "Steps")
    expect becomes_true(5s, () => tab.texts(css("h1")) == ["Steps"])
    expect chips(tab) == "12__" and lit_note(tab) == "E4"

    tab.reload()
    expect chips(tab) == "____" and lit_note(tab) == "C4"

    tab.click("Mute")
    choose(tab, [1, 2])
    set_melody(march(1), "C4-1 D4 E4 F4", title: "Steps")
    expect becomes_true(5s, () => chips(tab) == "1___")
    expect lit_note(tab) == "D4" and status(tab) == "3 notes to go."
  })
}

// Bo's entry fixes the first day's deadline, so a move to the east opens the second beside it.
fn open_two_days() {
  for day in [1, 2] { set_melody(march(day)) }
  enter(enrolled("bo"), [1, 2, 3, 5])
  wait(7h)
  change_settings(zone_name: "Asia/Tokyo")
}

test "fingers chosen for one day are kept while a pupil tries another" with scenarios, test_tabs {
  play(() => {
    open_two_days()
    tab = enrolled("ann").open_tab("/days/2027-03-01")
    choose(tab, [1, 2, 3])
    tab.click("The day after")
    choose(tab, [5])
    tab.click("The day before")
    expect tab.texts(css(".finger-chip")) == ["1", "2", "3", ""]
  })
}

// A pupil gives every note of a day one finger, and may hand that in before they move on.
data Visit { finger: Finger?, hands_in: Bool }

test "each day shows the fingers that were last chosen for it" (visits: [Visit; 4])
    with scenarios, test_tabs {
  set_time_limit(2m)
  play(() => {
    open_two_days()
    tab = open_muted(enrolled("ann"), "/days/2027-03-01")
    var chosen: List<Text> = ["", ""]
    for i, visit in visits {
      if visit.finger is some(finger) {
        choose(tab, [finger; 4])
        chosen[i % 2] = "{finger}"
      }

      if visit.hands_in and not tab.is_disabled("Hand in") { tab.click("Hand in") }
      tab.click(if i % 2 == 0 { "The day after" } else { "The day before" })
      expect tab.texts(css(".finger-chip")) == List.filled(4, chosen[(i + 1) % 2])
    }
  })
}

// Bo hands in 1 2 3 4 4, and then opens the puzzle and picks its last note.
fn return_to_last_note(bo: TestClient) -> BrowserTab {
  set_melody(march(1), "C4 D4 E4 F4 G4")
  enter(bo, [1, 2, 3, 4, 4])
  tab = open_muted(bo, "/")
  tab.click("Note 5, G4")
  tab
}

fn enter_elsewhere(pupil: TestClient, fingers: List<Finger>) {
  enter(pupil, fingers)
  wait(5s)
}

test "a finger that's changed back doesn't hide a newer entry" with scenarios, test_tabs {
  play(() => {
    bo = enrolled("Bo")
    tab = return_to_last_note(bo)
    choose(tab, [3, 4])
    enter_elsewhere(bo, [2, 2, 3, 4, 4])
    expect chips(tab) == "22344" and says_handed_in(tab) and tab.is_disabled("Hand in")
  })
}

test "a change is kept until another device hands the same in" with scenarios, test_tabs {
  play(() => {
    bo = enrolled("Bo")
    tab = return_to_last_note(bo)
    choose(tab, [3])
    enter_elsewhere(bo, [2, 2, 3, 4, 4])
    expect chips(tab) == "12343" and status(tab) == "Your changes aren't handed in yet."
    enter_elsewhere(bo, [1, 2, 3, 4, 3])
    expect says_handed_in(tab)
    enter_elsewhere(bo, [1, 2, 3, 4, 5])
    expect chips(tab) == "12345" and says_handed_in(tab)
  })
}

// There are few, so that a change often meets an entry.
type LastFinger = Int where 3 <= it <= 5

type Move = tap(LastFinger) | rub_out | hand_in_here | hand_in_elsewhere(LastFinger) | look_away

test "a screen follows the last entry just when it has no changes of its own" (moves: [Move; 10])
    with scenarios, test_tabs {
  set_time_limit(2m)
  play(() => {
    bo = enrolled("Bo")
    tab = return_to_last_note(bo)
    for move in moves {
      (before, said_handed_in) = (chips(tab), says_handed_in(tab))
      var wanted = copy before
      match move {
        :tap(finger) => {
          choose(tab, [finger])
          wanted = "1234{finger}"
        }
        :rub_out => {
          if before == "1234_" { continue }
          tab.click("Rub out")
          wanted = "1234_"
        }
        :hand_in_here => {
          // The first press is refused if an entry has come from elsewhere.
          for _ in 0..2 {
            if tab.is_enabled("Hand in") { tab.click("Hand in") }
            wait(1s)
          }

          expect says_handed_in(tab) or before == "1234_"
        }
        :hand_in_elsewhere(finger) => {
          enter_elsewhere(bo, [1, 2, 3, 4, Finger(finger)])
          if said_handed_in { wanted = "1234{finger}" }
        }
        :look_away => {
          for target in ["Scoring", "Today", "Note 5, G4"] { tab.click(target) }
        }
      }

      entry = (entry_of(bo) else never).map(finger => "{finger}").join("")
      expect chips(tab) == wanted and says_handed_in(tab) == (wanted == entry)
    }
  })
}

test "a finger that's changed back while an entry is on its way isn't called handed in"
    with scenarios, test_tabs {
  play(() => {
    bo = enrolled("Bo")
    tab = return_to_last_note(bo)
    choose(tab, [3])
    tab.set_network(:late_reply(3s), only: "/_calls/entries/hand_in")
    tab.click("Hand in")
    choose(tab, [4])
    expect entry_of(bo) == [1, 2, 3, 4, 3]
    for _ in 0..10 {
      expect chips(tab) == "12344" and status(tab) == "Your changes aren't handed in yet."
      wait(1s)
    }
  })
}

test "a first finger that's rubbed out again doesn't hide an entry" with scenarios, test_tabs {
  play(() => {
    bo = enrolled("Bo")
    set_melody(march(1))
    tab = open_muted(bo, "/")
    for target in ["Finger 2", "Rub out"] { tab.click(target) }
    enter_elsewhere(bo, [1, 2, 3, 5])
    expect chips(tab) == "1235" and says_handed_in(tab)
  })
}
