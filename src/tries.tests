import test_tabs { BrowserTab, css }
import server/scenarios { TestClient, anonymous, becomes_true, wait }
import ../share/costs { Charge, Costs, usual_costs }
import ../share/reach { HandSize }
import ./account { joined, signed_in }
import ./entries { enter }
import ./main { play }
import ./melodies { b_flat_scale, c_major_scale }
import ./people { enrolled, measure }
import ./planning { march, set_melody }
import ./results { own_review, stars_on }
import ./screens { chips, choose, open_muted, open_try, status, type_keys }
import ./standings
import ./studio { change_settings }

fn try_out(person: TestClient, fingers: List<Finger>, day: Int = 1) -> Try {
  person.send(Server.tries.score(march(day), fingers))
}

test "a try has its day's costs, and the entry's reach or else the present one" with scenarios {
  play(() => {
    (ann, bo) = (enrolled("Ann", :small), enrolled("Bo", :small))
    set_melody(march(1), "C4 G4 A4 B4")
    enter(ann, [1, 3, 4, 5])
    wait(24h)
    change_settings(costs: Costs { ..usual_costs, stretch: 5 })
    measure(ann, HandSize.large.reach)
    measure(bo, HandSize.medium.reach)

    (hers, his) = (try_out(ann, [1, 2, 3, 4]), try_out(bo, [1, 2, 3, 4]))
    expect hers.scored.charges == [Charge { at: 1, reason: :stretch(3), cost: 6 }]
    expect (hers.scored.total, hers.best_total, hers.reach) == (6, 2, HandSize.small.reach)
    expect his.scored.charges == [Charge { at: 1, reason: :stretch(1), cost: 2 }]
    expect (his.scored.total, his.best_total, his.reach) == (2, 0, HandSize.medium.reach)
  })
}

test "a try is refused as an entry is, and doesn't put a pupil on the board" with scenarios {
  play(() => {
    bo = enrolled("Bo")
    set_melody(march(1), b_flat_scale, hand: :left)
    wait(24h)
    expect try_out(bo, [3, 2, 1, 4, 3, 2, 1, 3]).scored.total == 4
    expect try_out(bo, [5, 4, 3, 2, 1, 4, 3, 2]) fails e
      and e.message == "Note 1, B♭2, has to keep the finger that it's given."
    for size in [0, 7, 9] {
      expect try_out(bo, List.filled(size, Finger(3))) fails e
        and e.message == "Choose one finger for each of the 8 notes."
    }

    expect own_review(bo).played is none and stars_on(bo) == []
    expect bo.send(Server.standings.list(:ever)) == []
  })
}

test "only a pupil with a reach can try a day" with scenarios {
  play(() => {
    ann = enrolled("Ann")
    set_melody(march(1))
    enter(ann, [1, 2, 3, 5])
    wait(24h)
    expect try_out(anonymous(), [1, 2, 3, 5]) fails e and e.kind is :signed_out
    expect try_out(joined("Mal"), [1, 2, 3, 5]) fails e and e.kind is :forbidden
    teacher = signed_in("teacher")
    expect try_out(teacher, [1, 2, 3, 5]) fails e and e.kind is :forbidden

    // Her entry and her reach are still on record.
    teacher.send(Server.people.set_role(ann.send(Server.account.me()).id, :teacher))
    expect try_out(signed_in("Ann"), [1, 2, 3, 5]) fails e and e.kind is :forbidden
  })
}

test "a day with no melody, an open day and a later day get no costs" with scenarios {
  play(() => {
    ann = enrolled("Ann")
    for day in [1, 2] { set_melody(march(day)) }
    for date in [march(1).plus_days(-1) else never, march(1), march(2)] {
      expect ann.send(Server.tries.score(date, [1, 2, 3, 5])) fails e
        and e.message == "There's no finished puzzle to try on that day."
    }
  })
}

test "while a day's melody is open again, every try of it gets the same refusal" with scenarios {
  play(() => {
    ann = enrolled("Ann")
    set_melody(march(1), "C4-1 D4 E4 F4")
    set_melody(march(3), "G4 A4 B4 C5")
    wait(24h)
    expect try_out(ann, [1, 2, 3, 4]).scored.total == 0

    wait(24h)
    guesses: List<List<Finger>> = [[1, 2, 3, 4], [2, 3, 4, 5], [1, 2]]
    for fingers in guesses {
      expect try_out(ann, fingers) fails e
        and e.message == "That day can't be tried while a puzzle with the same moves is open."
    }

    wait(24h)
    expect try_out(ann, [1, 2, 3, 4]).scored.total == 0
  })
}

// ## Through the page

fn moves(tab: BrowserTab) -> List<Text> {
  (reasons, details, costs) =
    (tab.texts(css(".reason")), tab.texts(css(".bill small")), tab.texts(css(".bill li .cost")))
  List.filled_by(reasons.size, i => "{details[i].cut(':').0}: {reasons[i]} {costs[i]}")
}

// The total, the easiest, and how far over that it is.
fn figures(tab: BrowserTab) -> List<Text> { tab.texts(css(".stats dt + dd")) }

fn shows_no_costs(tab: BrowserTab) -> Bool { tab.count(css(".stats, .bill")) == 0 }

test "a try starts from the pupil's entry, follows each change, and earns nothing"
    with scenarios, test_tabs {
  play(() => {
    ann = enrolled("Ann")
    set_melody(march(1), c_major_scale)
    enter(ann, [1, 2, 3, 4, 5, 5, 5, 5])
    wait(24h)
    tab = open_try(ann)
    expect tab.has_text(css(".alert"), "It earns no stars")
    expect chips(tab) == "12345555" and figures(tab) == ["15", "2", "+13"]
    expect moves(tab) == ["Note 6: Lift 5", "Note 7: Lift 5", "Note 8: Lift 5"]

    // Pressing a cost picks its note.
    tab.click(css(".bill li:first-child button"))
    type_keys(tab, "1 2 3")
    expect chips(tab) == "12345123" and figures(tab) == ["5", "2", "+3"]
    expect moves(tab) == ["Note 6: Lift 5"]

    tab.click("Note 5, G4")
    choose(tab, [1, 2, 3, 4])
    expect chips(tab) == "12341234" and figures(tab) == ["2", "2", "Perfect"]
    expect moves(tab) == ["Note 5: Thumb crossing 2"] and tab.texts(css(".total .cost")) == ["2"]

    tab.click("Back to the review")
    expect figures(tab) == ["15", "2", "+13", "1"]
    expect tab.texts(css("tbody :is(td:nth-child(2), .stars)")) == ["15", "1"]
    expect ann.send(Server.standings.list(:ever)).map(it => (it.stars, it.perfect_days)) == [(1, 0)]

    tab.click("Try another fingering")
    expect chips(tab) == "12345555"
  })
}

test "a pupil who missed the day starts from just the given fingers" with scenarios, test_tabs {
  play(() => {
    bo = enrolled("Bo")
    set_melody(march(1), b_flat_scale, hand: :left)
    wait(14h + 59m)

    // These were never handed in, so they're no part of a try.
    tab = open_muted(bo, "/days/2027-03-01")
    tab.click("Finger 5")
    expect becomes_true(70s, () => tab.is_visible("Try another fingering"))
    wait(1s)  // The page ignores a click on a button that has only just appeared.
    tab.click("Try another fingering")
    expect chips(tab) == "3__4____" and status(tab) == "6 notes to go." and shows_no_costs(tab)
    type_keys(tab, "2 1 3 2 1 3")
    expect moves(tab) == ["Note 4: Thumb crossing 2", "Note 8: Thumb crossing 2"]
    expect figures(tab) == ["4", "4", "Perfect"]
    tab.click("Back to the review")
    expect tab.is_visible("Nobody handed in on this day.")
  })
}

test "no costs show while a note has no finger" with scenarios, test_tabs {
  play(() => {
    ann = enrolled("Ann")
    set_melody(march(1), "C4 D4 D4 / F#5 G5")
    wait(24h)
    tab = open_try(ann)
    type_keys(tab, "1 2 1 1 2")
    expect moves(tab) == ["Note 3: Finger change 1", "Note 4: Thumb on a black key 3"]
    expect figures(tab) == ["4", "0", "+4"]
    tab.click("Note 2, D4")
    tab.click("Rub out")
    expect chips(tab) == "1_112" and status(tab) == "1 note to go." and shows_no_costs(tab)
    tab.click("Finger 2")
    expect figures(tab) == ["4", "0", "+4"]
  })
}

test "a try from a classmate's review is for the pupil's own hand" with scenarios, test_tabs {
  play(() => {
    (ann, bo) = (enrolled("Ann"), enrolled("Bo", :small))
    set_melody(march(1), "C4 G4 A4 B4")
    enter(ann, [1, 3, 4, 5])
    enter(bo, [1, 2, 3, 4])
    wait(24h)
    tab = open_muted(ann, "/days/2027-03-01")
    tab.click("Bo's fingering")
    expect figures(tab)[0] == "6"
    tab.click("Try another fingering")
    expect chips(tab) == "1345" and figures(tab) == ["0", "0", "Perfect"]
    type_keys(tab, "1 2 3 4")
    expect figures(tab) == ["2", "0", "+2"] and tab.is_visible("Reach: Minor 7th")
    tab.click("Back to the review")
    expect tab.is_visible("Bo's awkward moves")
  })
}

test "the teacher isn't offered a try, even at its address" with scenarios, test_tabs {
  play(() => {
    set_melody(march(1))
    enter(enrolled("Ann"), [1, 2, 3, 5])
    wait(24h)
    tab = signed_in("teacher").open_tab(each("/days/2027-03-01", "/days/2027-03-01?trying=true"))
    expect tab.is_visible("Ann's awkward moves")
    expect not tab.is_visible("Try another fingering") and not tab.is_visible("Finger 1")
  })
}

test "earlier costs don't linger while an answer is late or lost" with scenarios, test_tabs {
  play(() => {
    ann = enrolled("Ann")
    set_melody(march(1), "C4 D4 E4 F4")
    enter(ann, [1, 2, 3, 4])
    wait(24h)
    tab = open_try(ann)

    // The answer for 2 2 3 4 comes after the one for 2 2 2 4.
    tab.set_network(:late_reply(1s), only: "/_calls/tries/score")
    tab.press("2")
    expect chips(tab) == "2234" and tab.is_visible("Adding it up…") and shows_no_costs(tab)
    type_keys(tab, "2 2")
    for _ in 0..10 {
      expect chips(tab) == "2224" and figures(tab) == ["10", "0", "+10"]
      wait(300ms)
    }

    tab.set_network(:offline)
    tab.press("2")
    for _ in 0..10 {
      expect chips(tab) == "2222" and shows_no_costs(tab)
      wait(5s)
    }

    tab.set_network(:ok)
    expect becomes_true(30s, () => figures(tab) == ["15", "0", "+15"])
  })
}

test "a try that's left open closes when its melody opens again" with scenarios, test_tabs {
  play(() => {
    ann = enrolled("Ann")
    for day in [1, 3] { set_melody(march(day), "C4-1 E4 G4 C5") }
    enter(ann, [1, 2, 3, 5])
    wait(38h + 59m)
    tab = open_try(ann)
    expect figures(tab) == ["2", "2", "Perfect"]
    expect becomes_true(70s, () => tab.count(css(".finger-chip")) == 0)
    expect shows_no_costs(tab) and not tab.is_visible("Try another fingering")
    expect tab.has_text(css(".alert"), "This day's fingerings are hidden")
  })
}
