import server/scenarios { TestClient, anonymous, becomes_true, kill, start, wait }
import ../share/costs { Costs, usual_costs }
import ../share/reach { HandSize }
import ./account { joined, signed_in }
import ./entries { enter }
import ./main { play }
import ./people { enrolled, measure }
import ./planning { march, set_melody }
import ./studio { change_settings }

// Four pupils play C4 E4 G4 C5 on the first of March, at the usual costs.
// - Ann's small hand can't do better than 4, and she finds that.
// - Bo's large hand can play it for nothing. 4 to 5 is two half steps too far, so he pays 4 too.
// - Cy's medium hand can't do better than 2. Three lifts cost him 15.
// - Di's large hand plays it for nothing.
pub fn play_first_day() -> List<TestClient> {
  pupils = [enrolled("Ann", :small), enrolled("Bo", :large), enrolled("Cy"), enrolled("Di", :large)]
  set_melody(march(1))
  enter(pupils[0], [1, 2, 3, 5])
  enter(pupils[1], [1, 2, 4, 5])
  enter(pupils[2], [3, 3, 3, 3])
  enter(pupils[3], [1, 2, 3, 5])
  pupils
}

fn outcome_for(person: TestClient, pupil_id: Text? = none) -> Outcome? {
  person.send(Server.results.of_day(march(1), pupil_id))
}

fn summary(outcome: Outcome?) -> List<Text> {
  (outcome else panic("the day isn't marked")).board.map(it => {
    "{it.place}. {it.name}: {it.total} - {it.best_total} = {it.over_best}, {it.stars} stars"
  })
}

const first_board: List<Text> = [
  "1. Ann: 4 - 4 = 0, 10 stars",
  "1. Di: 0 - 0 = 0, 10 stars",
  "3. Bo: 4 - 0 = 4, 6 stars",
  "4. Cy: 15 - 2 = 13, 1 stars",
]

test "nothing is shown until midnight, and then each is measured against their own best"
    with scenarios {
  play(() => {
    (pupils, teacher) = (play_first_day(), signed_in("teacher"))
    (ann, cy_id) = (copy pupils[0], copy pupils[2].send(Server.account.me()).id)
    wait(14h + 58m)
    for person in [copy ann, copy teacher] {
      expect outcome_for(person) is none and outcome_for(person, cy_id) is none
      expect person.send(Server.results.latest()) is none
    }

    wait(2m)
    expect summary(outcome_for(ann)) == first_board
    expect outcome_for(ann, cy_id)?.review?.played?.fingers == [3, 3, 3, 3]
    expect outcome_for(teacher)?.review?.name == "Ann"
    expect outcome_for(joined("mal")) fails e and e.kind is :forbidden
    expect outcome_for(anonymous()) fails e and e.kind is :signed_out
  })
}

test "a later reach or new costs don't change what was handed in, or its result" with scenarios {
  play(() => {
    ann = copy play_first_day()[0]
    wait(each(1h, 16h))
    measure(ann, HandSize.large.reach)
    change_settings(costs: Costs { ..usual_costs, stretch: 9, lift: 0 })
    wait(16h)
    expect summary(outcome_for(ann)) == first_board
    expect outcome_for(ann)?.review?.reach == HandSize.small.reach
  })
}

test "a day that ends while the server is down is marked when it starts" with scenarios {
  play(() => {
    ann = copy play_first_day()[0]
    kill()
    wait(72h)
    start([])
    expect becomes_true(5s, () => outcome_for(ann) is not none)
    expect summary(outcome_for(ann)) == first_board
  })
}

test "a day is marked once, even if the server crashes or its disk fails at midnight"
    with scenarios {
  play(() => {
    ann = copy play_first_day()[0]
    wait(march(2).start_of_day() - Clock.now() - 1s)
    simulate(() => wait(2s))
    expect becomes_true(2m, () => outcome_for(ann) is not none)
    expect summary(outcome_for(ann)) == first_board
  })
}

test "a pupil who missed a day sees the cheapest fingering for their hand" with scenarios {
  play(() => {
    ann = enrolled("Ann", :small)
    set_melody(march(1))
    wait(15h)
    review = outcome_for(ann)?.review else never
    expect review.played is none and review.best.fingers == [1, 2, 3, 5] and review.best.total == 4
    expect outcome_for(signed_in("teacher")) == Outcome { board: [], review: none }
  })
}

test "asking for someone who didn't play gives the pupil's own review" with scenarios {
  play(() => {
    bo = copy play_first_day()[1]
    wait(15h)
    expect outcome_for(bo, "nobody") == outcome_for(bo)
  })
}
