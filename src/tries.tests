import server/scenarios { TestClient, anonymous, wait }
import ../share/costs { Charge, Costs, usual_costs }
import ../share/reach { HandSize }
import ./account { joined, signed_in }
import ./entries { enter }
import ./main { play }
import ./people { enrolled, measure }
import ./planning { march, set_melody }
import ./results { own_review, stars_on }
import ./standings
import ./studio { change_settings }

const b_flat_scale = "Bb2-3 C3 D3 Eb3-4 F3 G3 A3 Bb3"

fn try_out(person: TestClient, fingers: List<Finger>, day: Int = 1) -> Try {
  person.send(Server.tries.score(march(day), fingers))
}

test "a try has its day's costs, and the entry's reach or else the present one" with scenarios {
  play(() => {
    (ann, bo) = (enrolled("Ann", :small), enrolled("Bo", :small))
    set_melody(march(1), "C4 G4 A4 B4")
    enter(ann, [1, 3, 4, 5])
    wait(24h)
    change_settings(costs: Costs { ..usual_costs, stretch: 5 })
    measure(ann, HandSize.large.reach)
    measure(bo, HandSize.medium.reach)

    (hers, his) = (try_out(ann, [1, 2, 3, 4]), try_out(bo, [1, 2, 3, 4]))
    expect hers.scored.charges == [Charge { at: 1, reason: :stretch(3), cost: 6 }]
    expect (hers.scored.total, hers.best_total, hers.reach) == (6, 2, HandSize.small.reach)
    expect his.scored.charges == [Charge { at: 1, reason: :stretch(1), cost: 2 }]
    expect (his.scored.total, his.best_total, his.reach) == (2, 0, HandSize.medium.reach)
  })
}

test "a try is refused as an entry is, and doesn't put a pupil on the board" with scenarios {
  play(() => {
    bo = enrolled("Bo")
    set_melody(march(1), b_flat_scale, hand: :left)
    wait(24h)
    expect try_out(bo, [3, 2, 1, 4, 3, 2, 1, 3]).scored.total == 4
    expect try_out(bo, [5, 4, 3, 2, 1, 4, 3, 2]) fails e
      and e.message == "Note 1, B♭2, has to keep the finger that it's given."
    for size in [0, 7, 9] {
      expect try_out(bo, List.filled(size, Finger(3))) fails e
        and e.message == "Choose one finger for each of the 8 notes."
    }

    expect own_review(bo).played is none and stars_on(bo) == []
    expect bo.send(Server.standings.list(:ever)) == []
  })
}

test "only a pupil with a reach can try a day" with scenarios {
  play(() => {
    ann = enrolled("Ann")
    set_melody(march(1))
    enter(ann, [1, 2, 3, 5])
    wait(24h)
    expect try_out(anonymous(), [1, 2, 3, 5]) fails e and e.kind is :signed_out
    expect try_out(joined("Mal"), [1, 2, 3, 5]) fails e and e.kind is :forbidden
    teacher = signed_in("teacher")
    expect try_out(teacher, [1, 2, 3, 5]) fails e and e.kind is :forbidden

    // Her entry and her reach are still on record.
    teacher.send(Server.people.set_role(ann.send(Server.account.me()).id, :teacher))
    expect try_out(signed_in("Ann"), [1, 2, 3, 5]) fails e and e.kind is :forbidden
  })
}

test "a day with no melody, an open day and a later day get no costs" with scenarios {
  play(() => {
    ann = enrolled("Ann")
    for day in [1, 2] { set_melody(march(day)) }
    for date in [march(1).plus_days(-1) else never, march(1), march(2)] {
      expect ann.send(Server.tries.score(date, [1, 2, 3, 5])) fails e
        and e.message == "There's no finished puzzle to try on that day."
    }
  })
}

test "while a day's melody is open again, every try of it gets the same refusal" with scenarios {
  play(() => {
    ann = enrolled("Ann")
    set_melody(march(1), "C4-1 D4 E4 F4")
    set_melody(march(3), "G4 A4 B4 C5")
    wait(24h)
    expect try_out(ann, [1, 2, 3, 4]).scored.total == 0

    wait(24h)
    guesses: List<List<Finger>> = [[1, 2, 3, 4], [2, 3, 4, 5], [1, 2]]
    for fingers in guesses {
      expect try_out(ann, fingers) fails e
        and e.message == "That day can't be tried while a puzzle with the same moves is open."
    }

    wait(24h)
    expect try_out(ann, [1, 2, 3, 4]).scored.total == 0
  })
}
