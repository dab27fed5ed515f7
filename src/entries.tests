import calls { Edit, ExportCall }
import tasks
import test_tabs { BrowserTab, css }
import server/scenarios { TestClient, anonymous, becomes_true, kill, start, wait }
import ../share/costs { usual_costs }
import ../share/reach { HandSize }
import ./account { joined, signed_in }
import ./main { play }
import ./people { enrolled, measure }
import ./planning { march, set_melody }
import ./screens { chips, choose, lit_note, open_muted, says_handed_in, status, type_keys }
import ./studio { change_settings }
import ./days

// What the pupil's screen shows of today's puzzle.
fn terms_for(pupil: TestClient) -> Terms {
  day = pupil.send(Server.days.show(none))
  puzzle = day.puzzle else panic("there's no puzzle today")
  reach = pupil.send(Server.account.me()).reach else panic("they aren't a pupil")
  Terms { melody: puzzle.melody, costs: puzzle.costs, reach, earlier: day.entry?.fingers }
}

pub fn entry_call(pupil: TestClient, fingers: List<Finger>) -> ExportCall<()> {
  today = pupil.send(Server.days.show(none)).date
  Server.entries.hand_in(today, Seen.of(terms_for(pupil)), fingers)
}

pub fn enter(pupil: TestClient, fingers: List<Finger>) { pupil.send(entry_call(pupil, fingers)) }

pub fn entry_of(pupil: TestClient) -> List<Finger>? {
  pupil.send(Server.days.show(march(1))).entry?.fingers
}

test "a pupil can change their entry until midnight, and not after" with scenarios {
  play(() => {
    ann = enrolled("ann")
    set_melody(march(1))
    enter(ann, [1, 1, 1, 1])
    wait(14h + 58m)
    enter(ann, [1, 2, 3, 5])
    late = entry_call(ann, [1, 2, 4, 5])
    wait(2m)
    expect ann.send(late) fails e and e.message == "That day is over, and its entries are locked."
    expect entry_of(ann) == [1, 2, 3, 5]
  })
}

test "an entry needs one finger from 1 to 5 for each note" with scenarios {
  play(() => {
    ann = enrolled("ann")
    set_melody(march(1))
    for size in [0, 3, 5] {
      expect enter(ann, List.filled(size, Finger(1))) fails e
        and e.message.contains("each of the 4 notes")
    }

    expect entry_of(ann) is none
  })
}

test "a teacher, a newcomer and a visitor can't hand in, and nobody can do so early"
    with scenarios {
  play(() => {
    ann = enrolled("ann")
    for day in [1, 2] { set_melody(march(day)) }
    call = entry_call(ann, [1, 2, 3, 5])
    expect signed_in("teacher").send(call) fails e
      and e.message == "Teachers don't hand in entries."
    expect joined("mal").send(call) fails e and e.kind is :forbidden
    expect anonymous().send(call) fails e and e.kind is :signed_out
    for day in [2, 3] {
      early = Server.entries.hand_in(march(day), Seen.of(terms_for(ann)), [1, 2, 3, 5])
      expect ann.send(early) fails e and e.message == "There's no puzzle to play on that day."
    }
  })
}

test "an entry from a screen that's out of date is refused" with scenarios {
  play(() => {
    ann = enrolled("ann")
    set_melody(march(1))
    stale = entry_call(ann, [1, 2, 3, 5])
    match each(0..4) {
      0 => set_melody(march(1), "C5 G4 E4 C4")
      1 => change_settings(costs: Costs { ..usual_costs, stretch: 9 })
      2 => measure(ann, HandSize.small.reach)
      else => enter(ann, [1, 2, 4, 5])
    }

    expect ann.send(stale) fails e and e.code == "changed_elsewhere"
  })
}

test "the first entry fixes the day's melody, costs and deadline" with scenarios {
  play(() => {
    (ann, teacher) = (enrolled("ann"), signed_in("teacher"))
    set_melody(march(1))
    tune = teacher.send(Server.planning.plan(march(1))).tune else never
    enter(ann, [1, 2, 3, 5])
    before = ann.send(Server.days.show(march(1))).puzzle

    expect set_melody(march(1), "C5 G4 E4 C4") fails e and e.message.contains("has handed in")
    expect teacher.send(Server.planning.remove(march(1), Seen.of(tune))) fails e
      and e.message.contains("has handed in")
    change_settings(costs: Costs { ..usual_costs, stretch: 9 }, zone_name: "Asia/Tokyo")
    expect ann.send(Server.days.show(march(1))).puzzle == before
  })
}

test "if pupils hand in as the teacher changes the melody, either they or she are refused"
    with scenarios {
  play(() => {
    (ann, bo, teacher) = (enrolled("ann"), enrolled("bo"), signed_in("teacher"))
    set_melody(march(1))
    was = teacher.send(Server.planning.plan(march(1))).tune
    change = Edit.of(was, some(planning.Tune { title: "Down", notes: "C5 G4 E4 C4" }))
    call = entry_call(ann, [1, 2, 3, 5])
    simulate(only: [], () => {
      accepted = tasks.map_index(3, i => {
        reply = match i {
          0 => ann.post_call(call)
          1 => teacher.post_call(Server.planning.save(march(1), change))
          else => bo.post_call(call)
        }

        reply.status() == 200
      })

      expect accepted == [true, false, true] or accepted == [false, true, false]
    })
  })
}

test "an entry is saved once, even if the server crashes or its disk fails" with scenarios {
  play(() => {
    ann = enrolled("ann")
    set_melody(march(1))
    (same_call, call) = (ann.with_header("idempotency-key", "k1"), entry_call(ann, [1, 2, 3, 5]))
    _ = simulate(() => same_call.post_call(call))
    same_call.send(call)
    kill()
    start([])
    expect entry_of(ann) == [1, 2, 3, 5]
    expect ann.send(Server.entries.count(march(1))) == 1
  })
}

// ## Through the page

test "a pupil chooses fingers on the hand, hands in, and changes their mind"
    with scenarios, test_tabs {
  play(() => {
    ann = enrolled("ann")
    set_melody(march(1))
    tab = ann.open_tab("/")
    expect tab.texts(css(".note-name")) == ["C4", "E4", "G4", "C5"]
    choose(tab, [1, 2, 4])
    expect status(tab) == "1 note to go." and tab.is_disabled("Hand in")
    choose(tab, [5])
    expect tab.texts(css("[aria-label='Key G4'].previous .key-mark")) == ["4"]
    expect tab.texts(css("[aria-label='Key C5'].current .key-mark")) == ["5"]
    tab.click("Hand in")
    expect says_handed_in(tab) and entry_of(ann) == [1, 2, 4, 5]

    tab.click("Note 3, G4")
    choose(tab, [3])
    tab.click("Scoring")
    tab.click("Today")
    expect status(tab) == "Your changes aren't handed in yet."
    tab.click("Hand in")
    tab.reload()
    expect tab.texts(css(".finger-chip")) == ["1", "2", "3", "5"]
    expect tab.is_visible("1 pupil has handed in so far.")
  })
}

// Bo's entry fixes the first day's deadline, so a move to the east opens the second beside it.
fn open_two_days() {
  for day in [1, 2] { set_melody(march(day)) }
  enter(enrolled("bo"), [1, 2, 3, 5])
  wait(7h)
  change_settings(zone_name: "Asia/Tokyo")
}

test "fingers chosen for one day are kept while a pupil tries another" with scenarios, test_tabs {
  play(() => {
    open_two_days()
    tab = enrolled("ann").open_tab("/days/2027-03-01")
    choose(tab, [1, 2, 3])
    tab.click("The day after")
    choose(tab, [5])
    tab.click("The day before")
    expect tab.texts(css(".finger-chip")) == ["1", "2", "3", ""]
  })
}

// A pupil gives every note of a day one finger, and may hand that in before they move on.
data Visit { finger: Finger?, hands_in: Bool }

test "each day shows the fingers that were last chosen for it" (visits: [Visit; 4])
    with scenarios, test_tabs {
  set_time_limit(2m)
  play(() => {
    open_two_days()
    tab = open_muted(enrolled("ann"), "/days/2027-03-01")
    var chosen: List<Text> = ["", ""]
    for i, visit in visits {
      if visit.finger is some(finger) {
        choose(tab, [finger; 4])
        chosen[i % 2] = "{finger}"
      }

      if visit.hands_in and not tab.is_disabled("Hand in") { tab.click("Hand in") }
      tab.click(if i % 2 == 0 { "The day after" } else { "The day before" })
      expect tab.texts(css(".finger-chip")) == List.filled(4, chosen[(i + 1) % 2])
    }
  })
}

// Bo hands in 1 2 3 4 4, and then opens the puzzle and picks its last note.
fn return_to_last_note(bo: TestClient) -> BrowserTab {
  set_melody(march(1), "C4 D4 E4 F4 G4")
  enter(bo, [1, 2, 3, 4, 4])
  tab = open_muted(bo, "/")
  tab.click("Note 5, G4")
  tab
}

fn enter_elsewhere(pupil: TestClient, fingers: List<Finger>) {
  enter(pupil, fingers)
  wait(5s)
}

test "a finger that's changed back doesn't hide a newer entry" with scenarios, test_tabs {
  play(() => {
    bo = enrolled("Bo")
    tab = return_to_last_note(bo)
    choose(tab, [3, 4])
    enter_elsewhere(bo, [2, 2, 3, 4, 4])
    expect chips(tab) == "22344" and says_handed_in(tab) and tab.is_disabled("Hand in")
  })
}

test "a change is kept until another device hands the same in" with scenarios, test_tabs {
  play(() => {
    bo = enrolled("Bo")
    tab = return_to_last_note(bo)
    choose(tab, [3])
    enter_elsewhere(bo, [2, 2, 3, 4, 4])
    expect chips(tab) == "12343" and status(tab) == "Your changes aren't handed in yet."
    enter_elsewhere(bo, [1, 2, 3, 4, 3])
    expect says_handed_in(tab)
    enter_elsewhere(bo, [1, 2, 3, 4, 5])
    expect chips(tab) == "12345" and says_handed_in(tab)
  })
}

// There are few, so that a change often meets an entry.
type LastFinger = Int where 3 <= it <= 5

type Move = tap(LastFinger) | rub_out | hand_in_here | hand_in_elsewhere(LastFinger) | look_away

test "a screen follows the last entry just when it has no changes of its own" (moves: [Move; 10])
    with scenarios, test_tabs {
  set_time_limit(2m)
  play(() => {
    bo = enrolled("Bo")
    tab = return_to_last_note(bo)
    for move in moves {
      (before, said_handed_in) = (chips(tab), says_handed_in(tab))
      var wanted = copy before
      match move {
        :tap(finger) => {
          choose(tab, [finger])
          wanted = "1234{finger}"
        }
        :rub_out => {
          if before == "1234_" { continue }
          tab.click("Rub out")
          wanted = "1234_"
        }
        :hand_in_here => {
          // The first press is refused if an entry has come from elsewhere.
          for _ in 0..2 {
            if tab.is_enabled("Hand in") { tab.click("Hand in") }
            wait(1s)
          }

          expect says_handed_in(tab) or before == "1234_"
        }
        :hand_in_elsewhere(finger) => {
          enter_elsewhere(bo, [1, 2, 3, 4, Finger(finger)])
          if said_handed_in { wanted = "1234{finger}" }
        }
        :look_away => {
          for target in ["Scoring", "Today", "Note 5, G4"] { tab.click(target) }
        }
      }

      entry = (entry_of(bo) else never).map(finger => "{finger}").join("")
      expect chips(tab) == wanted and says_handed_in(tab) == (wanted == entry)
    }
  })
}

test "a finger that's changed back while an entry is on its way isn't called handed in"
    with scenarios, test_tabs {
  play(() => {
    bo = enrolled("Bo")
    tab = return_to_last_note(bo)
    choose(tab, [3])
    tab.set_network(:late_reply(3s), only: "/_calls/entries/hand_in")
    tab.click("Hand in")
    choose(tab, [4])
    expect entry_of(bo) == [1, 2, 3, 4, 3]
    for _ in 0..10 {
      expect chips(tab) == "12344" and status(tab) == "Your changes aren't handed in yet."
      wait(1s)
    }
  })
}

test "a first finger that's rubbed out again doesn't hide an entry" with scenarios, test_tabs {
  play(() => {
    bo = enrolled("Bo")
    set_melody(march(1))
    tab = open_muted(bo, "/")
    for target in ["Finger 2", "Rub out"] { tab.click(target) }
    enter_elsewhere(bo, [1, 2, 3, 5])
    expect chips(tab) == "1235" and says_handed_in(tab)
  })
}

test "the staff and the keyboard draw each note in its place" with scenarios, test_tabs {
  play(() => {
    ann = enrolled("ann")
    set_melody(march(1), "D3 Bb2 C4 F#3", hand: :left)
    tab = ann.open_tab("/")

    // D3 is on the bass staff's middle line, at 60, and each line or space is 5 from the next.
    expect [0, 1, 2, 3].map(at => tab.attribute(css("#note-{at} ellipse"), "cy") else "")
      == ["60", "70", "30", "50"]
    expect tab.texts(css(".staff.left svg text")) == ["", "♭", "", "♯"]
    expect tab.count(css(".ledger")) == 1 and tab.count(css("#note-2 .ledger")) == 1

    expect tab.count(css(".hand.left")) == 1
    expect tab.texts(css(".reaches dd"))[..4] == ["6", "9", "10", "10"]

    tab.click("Note 2, B♭2")
    expect tab.attribute(css(".key.black.current"), "aria-label") == "Key A♯2"
    expect tab.attribute(css(".key.previous"), "aria-label") == "Key D3"
    expect tab.count(css(".key.used")) == 2
    expect tab.is_visible("D3 to B♭2, down 4 half steps")
  })
}

test "Listen steps through the melody until it's stopped" with scenarios, test_tabs {
  play(() => {
    ann = enrolled("ann")
    set_melody(march(1))
    tab = ann.open_tab("/")
    tab.click("Listen")
    wait(1s)
    expect lit_note(tab) == "G4"
    tab.click("Stop")
    for _ in 0..10 {
      expect lit_note(tab) == "C4"
      wait(400ms)
    }
  })
}

test "a pupil can play with the keys alone, and hand in twice running" with scenarios, test_tabs {
  play(() => {
    ann = enrolled("ann")
    set_melody(march(1))
    tab = ann.open_tab("/")
    type_keys(tab, "2 left left 1 4 backspace 2 6 3 5 right")
    tab.click("Hand in")
    expect entry_of(ann) == [1, 2, 3, 5]
    tab.press("4")
    tab.click("Hand in")
    expect entry_of(ann) == [1, 2, 3, 4]
  })
}

test "an entry gets through, whatever the network does" with scenarios, test_tabs {
  play(() => {
    ann = enrolled("ann")
    set_melody(march(1))
    tab = ann.open_tab("/")
    choose(tab, [1, 2, 3, 5])
    tab.set_network(each(:lost_request(1), :lost_reply(1), :repeat(5s)))
    tab.click("Hand in")
    wait(45s)
    expect says_handed_in(tab) and entry_of(ann) == [1, 2, 3, 5]
  })
}

test "a pupil's screen follows a new melody, and a new reach" with scenarios, test_tabs {
  play(() => {
    ann = enrolled("ann")
    set_melody(march(1), "C4 D4 E4 F4 G4 A4")
    tab = ann.open_tab("/")
    choose(tab, [1, 2, 3, 1, 2, 3])
    set_melody(march(1))
    expect becomes_true(5s, () => status(tab) == "4 notes to go.")

    choose(tab, [1, 2, 3, 5])
    tab.click("Hand in")
    expect entry_of(ann) == [1, 2, 3, 5]

    measure(ann, HandSize.large.reach)
    expect becomes_true(5s, () => status(tab).starts_with("Your reach has been measured again."))
    wait(1s)  // The page ignores a click on a button that has only just appeared under the pointer.
    tab.click("Hand in")
    expect says_handed_in(tab)
    expect ann.send(Server.days.show(none)).entry?.reach == HandSize.large.reach
  })
}

test "a pupil is stopped once if the costs change while they're choosing"
    with scenarios, test_tabs {
  play(() => {
    ann = enrolled("ann")
    set_melody(march(1))
    tab = ann.open_tab("/")
    choose(tab, [1, 2, 3, 5])
    change_settings(costs: Costs { ..usual_costs, stretch: 9 })
    expect becomes_true(5s, () => tab.texts(css(".price")) == ["9", "2", "3", "5", "1"])
    tab.click("Hand in")
    expect tab.has_text(css("body"), "has changed since") and entry_of(ann) is none
    tab.click("Hand in")
    expect entry_of(ann) == [1, 2, 3, 5]
  })
}

test "the teacher sees who has handed in" with scenarios, test_tabs {
  play(() => {
    (_, bo, _, _) = (enrolled("ann"), enrolled("bo"), enrolled("cy"), joined("mal"))
    set_melody(march(1))
    tab = signed_in("teacher").open_tab("/")
    enter(bo, [1, 2, 3, 5])
    expect becomes_true(5s, () => tab.is_visible("1 of 3 handed in"))
    expect tab.texts(css(".register .status")) == ["Not yet", "Handed in", "Not yet"]
    expect not tab.is_visible("Change the melody") and tab.count(css(".finger-chip")) == 0
  })
}
