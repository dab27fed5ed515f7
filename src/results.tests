import tasks
import test_tabs { css }
import server/scenarios { TestClient, anonymous, becomes_true, kill, start, wait }
import ../share/costs { Charge, Costs, usual_costs }
import ../share/reach { HandSize }
import ./account { joined, signed_in }
import ./entries { enter, entry_call }
import ./main { play }
import ./melodies { fur_elise }
import ./people { enrolled, measure }
import ./planning { march, set_melody }
import ./studio { change_settings }

// Four pupils play C4 E4 G4 C5 on the first of March, at the usual costs.
// - Ann's small hand can't do better than 4, and she finds that.
// - Bo's large hand can play it for nothing. 4 to 5 is two half steps too far, so he pays 4 too.
// - Cy's medium hand can't do better than 2. Three lifts cost him 15.
// - Di's large hand plays it for nothing.
pub fn play_first_day() -> List<TestClient> {
  pupils = [enrolled("Ann", :small), enrolled("Bo", :large), enrolled("Cy"), enrolled("Di", :large)]
  set_melody(march(1))
  enter(pupils[0], [1, 2, 3, 5])
  enter(pupils[1], [1, 2, 4, 5])
  enter(pupils[2], [3, 3, 3, 3])
  enter(pupils[3], [1, 2, 3, 5])
  pupils
}

fn outcome_for(person: TestClient, pupil_id: Text? = none) -> Outcome? {
  person.send(Server.results.of_day(march(1), pupil_id))
}

fn summary(outcome: Outcome?) -> List<Text> {
  (outcome else panic("the day isn't marked")).board.map(it => {
    "{it.place}. {it.name}: {it.total} - {it.best_total} = {it.over_best}, {it.stars} stars"
  })
}

const first_board: List<Text> = [
  "1. Ann: 4 - 4 = 0, 10 stars",
  "1. Di: 0 - 0 = 0, 10 stars",
  "3. Bo: 4 - 0 = 4, 6 stars",
  "4. Cy: 15 - 2 = 13, 1 stars",
]

test "nothing is shown until midnight, and then each is measured against their own best"
    with scenarios {
  play(() => {
    (pupils, teacher) = (play_first_day(), signed_in("teacher"))
    (ann, cy_id) = (copy pupils[0], copy pupils[2].send(Server.account.me()).id)
    wait(14h + 58m)
    for person in [copy ann, copy teacher] {
      expect outcome_for(person) is none and outcome_for(person, cy_id) is none
      expect person.send(Server.results.latest()) is none
    }

    wait(2m)
    expect summary(outcome_for(ann)) == first_board
    expect outcome_for(ann, cy_id)?.review?.played?.fingers == [3, 3, 3, 3]
    expect outcome_for(teacher)?.review?.name == "Ann"
    expect outcome_for(joined("mal")) fails e and e.kind is :forbidden
    expect outcome_for(anonymous()) fails e and e.kind is :signed_out
  })
}

test "a later reach or new costs don't change what was handed in, or its result" with scenarios {
  play(() => {
    ann = copy play_first_day()[0]
    wait(each(1h, 16h))
    measure(ann, HandSize.large.reach)
    change_settings(costs: Costs { ..usual_costs, stretch: 9, lift: 0 })
    wait(16h)
    expect summary(outcome_for(ann)) == first_board
    expect outcome_for(ann)?.review?.reach == HandSize.small.reach
  })
}

test "an octave is no stretch for a pupil whose whole hand was recorded as one" with scenarios {
  play(() => {
    // A small hand's gaps add up to 10.
    ann = enrolled("Ann", :small)
    measure(ann, Reach { ..HandSize.small.reach, span: 12 })
    set_melody(march(1), "C4 C5 C4 C#5")
    enter(ann, [1, 5, 1, 5])
    wait(15h)
    played = outcome_for(ann)?.review?.played else never
    expect played.charges == [Charge { at: 3, reason: :stretch(1), cost: 2 }]
  })
}

test "a day that ends while the server is down is marked when it starts" with scenarios {
  play(() => {
    ann = copy play_first_day()[0]
    kill()
    wait(72h)
    start([])
    expect becomes_true(5s, () => outcome_for(ann) is not none)
    expect summary(outcome_for(ann)) == first_board
  })
}

test "a day is marked once, even if the server crashes or its disk fails at midnight"
    with scenarios {
  play(() => {
    ann = copy play_first_day()[0]
    wait(march(2).start_of_day() - Clock.now() - 1s)
    simulate(() => wait(2s))
    expect becomes_true(2m, () => outcome_for(ann) is not none)
    expect summary(outcome_for(ann)) == first_board
  })
}

test "of the entries that race midnight, just those that were accepted are marked" with scenarios {
  play(() => {
    pupils = [enrolled("Ann"), enrolled("Bo"), enrolled("Cy")]
    set_melody(march(1))
    enter(pupils[0], [3, 3, 3, 3])
    entries = pupils.map(pupil => entry_call(pupil, [1, 2, 3, 5]))
    (midnight, lead) = (march(2).start_of_day(), each(0ms, 1ms, 5ms, 20ms))
    wait(midnight - 1s - Clock.now())
    var accepted = List<Bool>()
    simulate(only: [], () => {
      accepted = tasks.map_index(3, i => {
        _ = tasks.sleep(midnight - lead * i - Clock.now())
        reply = pupils[i].post_call(entries[i])
        expect reply.status() is 200 | 403
        reply.status() == 200
      })
    })

    // Ann's change is sent at midnight itself, so her first entry stands.
    expect not accepted[0]
    expect becomes_true(5s, () => outcome_for(pupils[0]) is not none)
    expect outcome_for(pupils[0])?.review?.played?.fingers == [3, 3, 3, 3]
    for i in 1..3 {
      expect (outcome_for(pupils[i])?.review?.played is not none) == accepted[i]
    }
  })
}

test "a pupil who missed a day sees the cheapest fingering for their hand" with scenarios {
  play(() => {
    ann = enrolled("Ann", :small)
    set_melody(march(1))
    wait(15h)
    review = outcome_for(ann)?.review else never
    expect review.played is none and review.best.fingers == [1, 2, 3, 5] and review.best.total == 4
    expect outcome_for(signed_in("teacher")) == Outcome { board: [], review: none }
  })
}

test "asking for someone who didn't play gives the pupil's own review" with scenarios {
  play(() => {
    bo = copy play_first_day()[1]
    wait(15h)
    expect outcome_for(bo, "nobody") == outcome_for(bo)
  })
}

pub fn outcome_on(person: TestClient, day: Int, pupil_id: Text? = none) -> Outcome {
  person.send(Server.results.of_day(march(day), pupil_id)) else panic("the day isn't marked")
}

// A day's review of the pupil's own fingering.
pub fn own_review(pupil: TestClient, day: Int = 1) -> Review {
  outcome_on(pupil, day).review else panic("there's no review")
}

pub fn stars_on(pupil: TestClient, day: Int = 1) -> List<Int> {
  outcome_on(pupil, day).board.map(it => it.stars)
}

test "a finger change has its own day's price, and isn't listed at 0" with scenarios, test_tabs {
  play(() => {
    ann = enrolled("Ann")
    for day in [1, 2] { set_melody(march(day), "C4 D4 D4 E4") }
    enter(ann, [1, 2, 1, 2])
    change_settings(costs: Costs { ..usual_costs, finger_change: 0 })
    wait(24h)
    enter(ann, [1, 2, 1, 2])
    wait(24h)
    expect own_review(ann, 1).played?.charges == [Charge { at: 2, reason: :finger_change, cost: 1 }]
    expect own_review(ann, 2).played?.charges == []
    expect stars_on(ann, 1) == [9] and stars_on(ann, 2) == [10]

    tab = ann.open_tab("/days/2027-03-01")
    expect tab.texts(css(".played .reason")) == ["Finger change"]
    expect tab.texts(css(".played small")) == ["Note 3: D4 to D4, finger 2 to 1"]
    expect tab.texts(css(".played .cost")) == ["1", "1"]
  })
}

test "Für Elise is scored in its three phrases" with scenarios {
  play(() => {
    (ann, bo) = (enrolled("Ann"), enrolled("Bo", :small))
    set_melody(march(1), fur_elise)
    for pupil in [copy ann, copy bo] {
      enter(pupil, [5, 4, 5, 4, 5, 2, 4, 3, 1, 1, 2, 4, 5, 1, 2, 4, 5])
    }

    wait(15h)
    expect summary(outcome_for(ann))
      == ["1. Ann: 0 - 0 = 0, 10 stars", "1. Bo: 2 - 2 = 0, 10 stars"]
    expect own_review(bo).played?.charges == [Charge { at: 11, reason: :stretch(1), cost: 2 }]
  })
}

test "after a break, only a thumb on a black key is charged" with scenarios {
  play(() => {
    (ann, bo) = (enrolled("Ann"), enrolled("Bo"))
    set_melody(march(1), "C4 D4/F#5 G5")
    set_melody(march(2), "C4 D4 / D4 E4")
    enter(ann, [1, 2, 2, 3])
    enter(bo, [1, 2, 1, 2])
    wait(24h)
    enter(ann, [1, 2, 1, 2])
    wait(24h)
    expect summary(outcome_for(ann)) == ["1. Ann: 0 - 0 = 0, 10 stars", "2. Bo: 3 - 0 = 3, 7 stars"]
    expect own_review(bo).played?.charges == [Charge { at: 2, reason: :black_thumb, cost: 3 }]
    for day in [1, 2] { expect own_review(ann, day).played?.charges == [] }
  })
}

// ## Through the page

test "a pupil's awkward moves are listed, and add up to their total" with scenarios, test_tabs {
  play(() => {
    ann = enrolled("Ann", :small)
    set_melody(march(1), "C4 F#4 G4 A4 C5")
    enter(ann, [2, 1, 2, 2, 4])
    wait(15h)
    tab = ann.open_tab("/")
    expect tab.has_text(css(".news"), "You earned 1 star for “Arpeggio”.")
    tab.click("See the results for Arpeggio")

    expect tab.texts(css(".played .reason"))
      == ["Thumb crossing", "Stretch, 4 half steps too far", "Thumb on a black key", "Lift"]
    expect tab.texts(css(".played small")) == [
      "Note 2: C4 to F♯4, finger 2 to 1",
      "Note 2: C4 to F♯4, finger 2 to 1",
      "Note 2: F♯4",
      "Note 4: G4 to A4, finger 2 to 2",
    ]
    expect tab.texts(css(".played .cost")) == ["2", "8", "3", "5", "18"]
    expect tab.texts(css(".toll")) == ["", "+13", "", "+5", ""]
    expect tab.texts(css(".finger-chip.played")) == ["2", "1", "2", "2", "4"]

    // Finger 3 just reaches F♯ from the thumb, which then has to pass under it.
    expect tab.texts(css(".finger-chip.easiest")) == ["1", "3", "1", "2", "4"]
    expect tab.texts(css(".easiest .reason")) == ["Thumb crossing"]
    expect tab.texts(css(".easiest .cost")) == ["2", "2"]
    expect tab.texts(css(".stats dd")) == ["18", "2", "Reach: 5th", "+16", "Place 1 of 1", "1", ""]

    expect tab.texts(css("[aria-label='Key F♯4'] .key-label")) == ["1"]
    tab.click("Easiest")
    expect tab.texts(css("[aria-label='Key F♯4'] .key-label")) == ["3"]

    // Pressing a cost shows that move on the keyboard, in the fingering that it belongs to.
    tab.click(css(".played li:last-child button"))
    expect tab.texts(css(".key-label")) == ["2", "2"]
      and tab.is_visible("G4 to A4, up 2 half steps")
    tab.click(css(".easiest li button"))
    expect tab.texts(css(".key-label")) == ["3", "1"]
      and tab.is_visible("F♯4 to G4, up 1 half step")
  })
}

test "the board has everyone's place, and leads to a classmate's fingering"
    with scenarios, test_tabs {
  play(() => {
    bo = copy play_first_day()[1]
    wait(15h)
    tab = bo.open_tab("/days/2027-03-01")
    expect tab.texts(css("tbody .place")) == ["1", "1", "3", "4"]
    expect tab.texts(css("tbody .name")) == ["Ann", "Di", "Bo", "Cy"]
    expect tab.texts(css("tbody .stars")) == ["10", "10", "6", "1"]
    expect tab.texts(css("tbody td:nth-child(2)")) == ["4", "0", "4", "15"]
    expect tab.texts(css("tbody td:nth-child(3)")) == ["4", "0", "0", "2"]
    expect tab.texts(css("tbody td:nth-child(4)")) == ["Perfect", "Perfect", "+4", "+13"]
    expect tab.is_visible("Your awkward moves") and tab.count(css(".stats .lit")) == 6

    tab.click("Cy's fingering")
    expect tab.is_visible("Cy's awkward moves") and tab.is_visible("Place 4 of 4")
    expect tab.texts(css(".finger-chip.played")) == ["3", "3", "3", "3"]
  })
}

test "a screen that's open at midnight turns into the results" with scenarios, test_tabs {
  play(() => {
    ann = enrolled("Ann")
    set_melody(march(1))
    wait(14h + 59m)
    tab = ann.open_tab("/days/2027-03-01")
    expect tab.is_visible("Hand in") and tab.count(css(".easiest")) == 0
    expect becomes_true(70s, () => tab.has_text(css("main"), "You didn't hand in on this day"))
    expect not tab.is_visible("Hand in") and tab.count(css(".finger-chip.easiest")) == 4
    expect tab.is_visible("Nobody handed in on this day.")
  })
}
