// Handing in an entry.
import calls { Edit, ExportCall }
import tasks
import test_tabs { css }
import server/scenarios { TestClient, anonymous, becomes_true, kill, start, wait }
import ../share/costs { usual_costs }
import ../share/reach { HandSize }
import ./account { joined, signed_in }
import ./main { play }
import ./people { enrolled, id_of, measure }
import ./planning { march, set_melody }
import ./screens { choose, open_muted, says_handed_in, status, type_keys }
import ./studio { change_settings }
import ./days

// What the pupil's screen shows of today's puzzle.
fn terms_for(pupil: TestClient) -> Terms {
  day = pupil.send(Server.days.show(none))
  puzzle = day.puzzle else panic("there's no puzzle today")
  reach = pupil.send(Server.account.me()).reach else panic("they aren't a pupil")
  Terms { melody: puzzle.melody, costs: puzzle.costs, reach, earlier: day.entry?.fingers }
}

pub fn entry_call(pupil: TestClient, fingers: List<Finger>) -> ExportCall<()> {
  today = pupil.send(Server.days.show(none)).date
  Server.entries.hand_in(today, Seen.of(terms_for(pupil)), fingers)
}

pub fn enter(pupil: TestClient, fingers: List<Finger>) { pupil.send(entry_call(pupil, fingers)) }

pub fn entry_of(pupil: TestClient) -> List<Finger>? {
  pupil.send(Server.days.show(march(1))).entry?.fingers
}

test "a pupil can change their entry until midnight, and not after" with scenarios {
  play(() => {
    ann = enrolled("ann")
    set_melody(march(1))
    enter(ann, [1, 1, 1, 1])
    wait(14h + 58m)
    enter(ann, [1, 2, 3, 5])
    late = entry_call(ann, [1, 2, 4, 5])
    wait(2m)
    expect ann.send(late) fails e and e.message == "That day is over, and its entries are locked."
    expect entry_of(ann) == [1, 2, 3, 5]
  })
}

test "an entry needs one finger from 1 to 5 for each note" with scenarios {
  play(() => {
    ann = enrolled("ann")
    set_melody(march(1))
    for size in [0, 3, 5] {
      expect enter(ann, List.filled(size, Finger(1))) fails e
        and e.message.contains("each of the 4 notes")
    }

    expect entry_of(ann) is none
  })
}

test "a teacher, a newcomer and a visitor can't hand in, and nobody can do so early"
    with scenarios {
  play(() => {
    ann = enrolled("ann")
    for day in [1, 2] { set_melody(march(day)) }
    call = entry_call(ann, [1, 2, 3, 5])
    expect signed_in("teacher").send(call) fails e
      and e.message == "Teachers don't hand in entries."
    expect joined("mal").send(call) fails e and e.kind is :forbidden
    expect anonymous().send(call) fails e and e.kind is :signed_out
    for day in [2, 3] {
      early = Server.entries.hand_in(march(day), Seen.of(terms_for(ann)), [1, 2, 3, 5])
      expect ann.send(early) fails e and e.message == "There's no puzzle to play on that day."
    }
  })
}

test "an entry from a screen that's out of date is refused" with scenarios {
  play(() => {
    ann = enrolled("ann")
    set_melody(march(1))
    stale = entry_call(ann, [1, 2, 3, 5])
    match each(0..4) {
      0 => set_melody(march(1), "C5 G4 E4 C4")
      1 => change_settings(costs: Costs { ..usual_costs, stretch: 9 })
      2 => measure(ann, HandSize.small.reach)
      else => enter(ann, [1, 2, 4, 5])
    }

    expect ann.send(stale) fails e and e.code == "changed_elsewhere"
  })
}

test "the first entry fixes the day's melody, costs and deadline" with scenarios {
  play(() => {
    (ann, teacher) = (enrolled("ann"), signed_in("teacher"))
    set_melody(march(1))
    tune = teacher.send(Server.planning.plan(march(1))).tune else never
    enter(ann, [1, 2, 3, 5])
    before = ann.send(Server.days.show(march(1))).puzzle

    expect set_melody(march(1), "C5 G4 E4 C4") fails e and e.message.contains("has handed in")
    expect teacher.send(Server.planning.remove(march(1), Seen.of(tune))) fails e
      and e.message.contains("has handed in")
    change_settings(costs: Costs { ..usual_costs, stretch: 9 }, zone_name: "Asia/Tokyo")
    expect ann.send(Server.days.show(march(1))).puzzle == before
  })
}

test "if pupils hand in as the teacher changes the melody, either they or she are refused"
    with scenarios {
  play(() => {
    (ann, bo, teacher) = (enrolled("ann"), enrolled("bo"), signed_in("teacher"))
    set_melody(march(1))
    was = teacher.send(Server.planning.plan(march(1))).tune
    change = Edit.of(was, some(planning.Tune { title: "Down", notes: "C5 G4 E4 C4" }))
    call = entry_call(ann, [1, 2, 3, 5])
    simulate(only: [], () => {
      accepted = tasks.map_index(3, i => {
        reply = match i {
          0 => ann.post_call(call)
          1 => teacher.post_call(Server.planning.save(march(1), change))
          else => bo.post_call(call)
        }

        reply.status() == 200
      })

      expect accepted == [true, false, true] or accepted == [false, true, false]
    })
  })
}

test "an entry is saved once, even if the server crashes or its disk fails" with scenarios {
  play(() => {
    ann = enrolled("ann")
    set_melody(march(1))
    (same_call, call) = (ann.with_header("idempotency-key", "k1"), entry_call(ann, [1, 2, 3, 5]))
    _ = simulate(() => same_call.post_call(call))
    same_call.send(call)
    kill()
    start([])
    expect entry_of(ann) == [1, 2, 3, 5]
    expect ann.send(Server.entries.count(march(1))) == 1
  })
}

// ## Through the page

test "a pupil chooses fingers on the hand, hands in, and changes their mind"
    with scenarios, test_tabs {
  play(() => {
    ann = enrolled("ann")
    set_melody(march(1))
    tab = ann.open_tab("/")
    expect tab.texts(css(".note-name")) == ["C4", "E4", "G4", "C5"]
    choose(tab, [1, 2, 4])
    expect status(tab) == "1 note to go." and tab.is_disabled("Hand in")
    choose(tab, [5])
    expect tab.texts(css("[aria-label='Key G4'].previous .key-label")) == ["4"]
    expect tab.texts(css("[aria-label='Key C5'].current .key-label")) == ["5"]
    tab.click("Hand in")
    expect says_handed_in(tab) and entry_of(ann) == [1, 2, 4, 5]

    tab.click("Note 3, G4")
    choose(tab, [3])
    tab.click("Scoring")
    tab.click("Today")
    expect status(tab) == "Your changes aren't handed in yet."
    tab.click("Hand in")
    tab.reload()
    expect tab.texts(css(".finger-chip")) == ["1", "2", "3", "5"]
    expect tab.is_visible("1 pupil has handed in so far.")
  })
}

test "a pupil can play with the keys alone, and hand in twice running" with scenarios, test_tabs {
  play(() => {
    ann = enrolled("ann")
    set_melody(march(1))
    tab = ann.open_tab("/")
    type_keys(tab, "2 left left 1 4 backspace 2 6 3 5 right")
    tab.click("Hand in")
    expect entry_of(ann) == [1, 2, 3, 5]
    tab.press("4")
    tab.click("Hand in")
    expect entry_of(ann) == [1, 2, 3, 4]
  })
}

test "an entry gets through, whatever the network does" with scenarios, test_tabs {
  play(() => {
    ann = enrolled("ann")
    set_melody(march(1))
    tab = ann.open_tab("/")
    choose(tab, [1, 2, 3, 5])
    tab.set_network(each(:lost_request(1), :lost_reply(1), :repeat(5s)))
    tab.click("Hand in")
    wait(45s)
    expect says_handed_in(tab) and entry_of(ann) == [1, 2, 3, 5]
  })
}

test "a pupil's screen follows a new melody, and a new reach" with scenarios, test_tabs {
  play(() => {
    ann = enrolled("ann")
    set_melody(march(1), "C4 D4 E4 F4 G4 A4")
    tab = ann.open_tab("/")
    choose(tab, [1, 2, 3, 1, 2, 3])
    set_melody(march(1))
    expect becomes_true(5s, () => status(tab) == "4 notes to go.")

    choose(tab, [1, 2, 3, 5])
    tab.click("Hand in")
    expect entry_of(ann) == [1, 2, 3, 5]

    measure(ann, HandSize.large.reach)
    expect becomes_true(5s, () => status(tab).starts_with("Your reach has been measured again."))
    wait(1s)  // The page ignores a click on a button that has only just appeared under the pointer.
    tab.click("Hand in")
    expect says_handed_in(tab)
    expect ann.send(Server.days.show(none)).entry?.reach == HandSize.large.reach
  })
}

test "a pupil is stopped once if the costs change while they're choosing"
    with scenarios, test_tabs {
  play(() => {
    ann = enrolled("ann")
    set_melody(march(1))
    tab = ann.open_tab("/")
    choose(tab, [1, 2, 3, 5])
    change_settings(costs: Costs { ..usual_costs, stretch: 9 })
    expect becomes_true(5s, () => tab.texts(css(".price")) == ["9", "2", "3", "5", "1"])
    tab.click("Hand in")
    expect tab.has_text(css("body"), "has changed since") and entry_of(ann) is none
    tab.click("Hand in")
    expect entry_of(ann) == [1, 2, 3, 5]
  })
}

test "a new reach that the status line has told of doesn't stop the next press"
    with scenarios, test_tabs {
  play(() => {
    ann = enrolled("Ann")
    set_melody(march(1), "C4 D4 E4 F4")
    enter(ann, [1, 2, 3, 4])
    tab = open_muted(ann, "/")
    measure(ann, HandSize.large.reach)
    told = "Your reach has been measured again. Hand in to be scored with the new one."
    expect becomes_true(5s, () => status(tab) == told)
    wait(1s)  // The page ignores a click on a button that has only just moved.
    choose(tab, [2])
    expect status(tab) == "Your changes aren't handed in yet."
    tab.click("Hand in")
    expect says_handed_in(tab) and entry_of(ann) == [2, 2, 3, 4]
  })
}

test "a pupil with no entry is stopped once if their reach changes" with scenarios, test_tabs {
  play(() => {
    ann = enrolled("Ann")
    set_melody(march(1))
    tab = open_muted(ann, "/")
    choose(tab, [1, 2, 3, 5])
    measure(ann, HandSize.large.reach)
    wait(5s)
    tab.click("Hand in")
    expect tab.has_text(css("body"), "has changed since") and entry_of(ann) is none
    tab.click("Hand in")
    expect entry_of(ann) == [1, 2, 3, 5]
  })
}

test "a pupil who is made a teacher keeps their entry, but can't change it or try the day"
    with scenarios, test_tabs {
  play(() => {
    (ann, teacher) = (enrolled("Ann"), signed_in("teacher"))
    set_melody(march(1), "C4 D4 E4 F4")
    enter(ann, [1, 2, 3, 4])
    second = entry_call(ann, [2, 3, 4, 5])
    teacher.send(Server.people.set_role(id_of(teacher, "Ann"), :teacher))
    expect signed_in("Ann").send(second) fails e and e.message == "Teachers don't hand in entries."

    wait(24h)
    tab = signed_in("Ann").open_tab("/days/2027-03-01")
    expect tab.texts(css("tbody :is(.place, .name, .stars)")) == ["1", "Ann", "10"]
    expect tab.texts(css(".finger-chip.played")) == ["1", "2", "3", "4"]
    expect not tab.is_visible("Try another fingering")
  })
}
