import calls { Edit, Seen }
import time { Date }
import server/access_test { Customer }
import server/request_search
import server/scenarios { TestClient, anonymous, wait }
import server/two_worlds
import ../share/costs { usual_costs }
import ../share/music { Melody }
import ../share/reach { Finger, HandSize }
import ./account { joined, signed_in, UserName }
import ./entries { enter, entry_call, Terms }
import ./main { play }
import ./melodies { arpeggio }
import ./people { enrolled, id_of, invited, measure }
import ./planning { march, set_melody, Tune }
import ./days
import ./reset
import ./results
import ./tries

// This fails if a pupil can see or change what's another's, or use what's only for teachers. It
// finds each export by itself.
test "each route keeps users apart" with scenarios {
  set_time_limit(5m)
  access_test.run(play_with_puzzle, set_up_users, [
    :shared("/_calls/account/join"),
    :shared("/_calls/reset/*"),
    :shared_reply("POST /_calls/calendar/month"),  // Both count the whole studio's entries.
    :shared_reply("POST /_calls/entries/count"),
    :shared_reply("POST /_calls/results/of_day"),  // Both list everyone, for days that are over.
    :shared_reply("POST /_calls/standings/list"),
  ])
}

// This plays a scene twice, changing only a secret, and fails if any route then sends an outsider
// something different.
test "only a teacher can tell what a pupil's email address is" with scenarios {
  set_time_limit(5m)
  two_worlds.run(play, worlds => {
    (teacher, bo) = (signed_in("teacher"), enrolled("bo"))
    set_melody(march(1))
    _ = worlds.secretly_either(
      owner: teacher,
      outsiders: [copy bo, anonymous()],
      () => teacher.post_call(Server.people.invite("Ann", "ann@example.com", :pupil)),
      () => teacher.post_call(Server.people.invite("Ann", "amy@example.com", :pupil)),
    )
    guess_at([bo, anonymous()], march(1))
  })
}

// Yesterday has been marked, so that the results and the standings have something to show.
test "until the day ends, nobody can tell which fingers a pupil chose" with scenarios {
  set_time_limit(5m)
  two_worlds.run(play_with_puzzle, worlds => {
    (ann, bo, teacher) = (signed_in("avocet"), signed_in("bittern"), signed_in("teacher"))
    (easy, awkward) = (entry_call(ann, [1, 2, 3, 5]), entry_call(ann, [3, 3, 3, 3]))
    _ = worlds.secretly_either(
      owner: ann,
      outsiders: [copy bo, copy teacher, anonymous()],
      () => ann.post_call(easy),
      () => ann.post_call(awkward),
    )
    guess_at([bo, teacher, anonymous()], march(2))
  })
}

// Both fingerings are free, so the board is the same. Ann's second session is an outsider too.
test "while a melody is open again, nobody can tell how it was fingered before" with scenarios {
  set_time_limit(5m)
  two_worlds.run(play, worlds => {
    (ann, bo, teacher) = (enrolled("ann"), enrolled("bo"), signed_in("teacher"))
    ann_later = signed_in("Ann")
    set_melody(march(1), "C4 D4 E4 F4")
    set_melody(march(2), "G4 A4 B4 C5")
    (low, high) = (entry_call(ann, [1, 2, 3, 4]), entry_call(ann, [2, 3, 4, 5]))
    _ = worlds.secretly_either(
      owner: ann,
      outsiders: [copy ann_later, copy bo, copy teacher],
      () => ann.post_call(low),
      () => ann.post_call(high),
    )
    _ = ann.post_call(Server.days.show(march(1)))
    wait(24h)
    for outsider in [copy ann_later, copy bo, copy teacher] {
      _ = outsider.post_call(Server.days.show(march(1)))
    }

    guess_at([ann_later, bo, teacher], march(1))
  })
}

test "while a melody is open again, no pupil can tell which finger it was given before"
    with scenarios {
  set_time_limit(5m)
  two_worlds.run(play, worlds => {
    (ann, teacher) = (enrolled("ann"), signed_in("teacher"))
    set_melody(march(2), "C4 D4 E4 C5-2 D5 E5")
    [low, high] = [1, 2].map(finger => {
      Edit.of(none, some(Tune { title: "Steps", notes: "C4-{finger} D4 E4 / G4 A4 B4" }))
    }) else never

    _ = worlds.secretly_either(
      owner: teacher,
      outsiders: [copy ann, anonymous()],
      () => teacher.post_call(Server.planning.save(march(1), low)),
      () => teacher.post_call(Server.planning.save(march(1), high)),
    )
    wait(24h)
    _ = ann.post_call(Server.days.show(march(1)))
    _ = ann.post_call(Server.results.of_day(march(1), none))
    guess_at([ann, anonymous()], march(1))
  })
}

test "a pupil can't tell anything about tomorrow's melody" with scenarios {
  set_time_limit(5m)
  two_worlds.run(play, worlds => {
    (ann, teacher) = (enrolled("ann"), signed_in("teacher"))
    set_melody(march(1), "C4 D4 E4 F4")
    enter(ann, [1, 2, 3, 4])
    tune = Edit.of(none, some(Tune { title: "Surprise", notes: arpeggio }))
    _ = worlds.secretly(
      owner: teacher,
      outsiders: [copy ann, anonymous()],
      () => teacher.post_call(Server.planning.save(march(2), tune)),
    )
    _ = ann.post_call(Server.days.show(march(2)))
    guess_at([ann, anonymous()], march(2))
  })
}

// Sends the calls whose arguments two_worlds can't make up, with a right guess at the melody.
fn guess_at(outsiders: [TestClient], date: Date) {
  melody = Melody.read(:right, arpeggio) catch _ { never }
  terms = Terms { melody, costs: usual_costs, reach: HandSize.medium.reach, earlier: none }
  for outsider in outsiders {
    _ = outsider.post_call(Server.entries.hand_in(date, Seen.of(terms), [1, 2, 3]))
    _ = outsider.post_call(Server.entries.hand_in(date, Seen.of(terms), [1, 2, 3, 5]))
    _ = outsider.post_call(Server.tries.score(date, [1, 2, 3, 5]))
    _ = outsider.post_call(Server.tries.score(date, [1, 2, 3, 1, 2, 3]))
    _ = outsider.post_call(Server.planning.repeat_of(march(9), :right, arpeggio))
    _ = outsider.post_call(Server.reset.set_password("a-guess", "a-password"))
  }
}

// This sends generated requests, moves the clock and restarts the server.
test "no request breaks a rule or gets a 500" (seed: request_search.Seed) with scenarios {
  set_time_limit(5m)
  request_search.run(play_with_puzzle, seed, set_up_users)
}

// The first of March has been played and marked, and the second is open.
fn play_with_puzzle(scene: fn()) {
  play(() => {
    // If it were like today's, it couldn't be tried.
    set_melody(march(1), "C4 E4 G4 B4", title: "Yesterday")
    for name in access_test.names { enter(enrolled(name), [1, 2, 4, 5]) }
    for day in [2, 3] { set_melody(march(day)) }
    wait(24h)
    scene()
  })
}

const for_visitors =
  "/_calls/account/join /_calls/account/sign_in /_calls/reset/* /_calls/session /_calls/sign_out"

// This is called for each of two pupils, on one server.
fn set_up_users(name: Str) -> Customer {
  (pupil, teacher) = (signed_in(name), signed_in("teacher"))
  (signed_out, newcomer) = (joined("old-{name}"), joined("new-{name}"))
  expect signed_out.post("/_calls/sign_out", "").status() == 204
  (leaver, leaver_id) = invited("left-{name}", :teacher)
  teacher.send(Server.people.invite("Guest", "guest-{name}@example.com", :pupil))
  teacher.send(Server.people.withdraw(id_of(teacher, "guest-{name}")))

  // The test can only try these as other people if they can be sent again, so each ends as it
  // began.
  set_melody(march(3))
  measure(pupil, HandSize.medium.reach)
  me = pupil.send(Server.account.me())
  _ = teacher.send(Server.people.rename(me.id, Edit.of(UserName(me.name), UserName(me.name))))
  for third in [Finger(3), 4, 3] { enter(pupil, [1, 2, third, 5]) }
  _ = pupil.send(Server.tries.score(march(1), [1, 2, 3, 5]))
  Customer {
    people: [pupil],
    staff: [copy teacher],
    staff_only: [
      "/_calls/people/*", "/_calls/planning/*", "/_calls/entries/handed_in",
      "/_calls/studio/update", "/_calls/studio/zone_names",
    ],
    refused: [
      (signed_out, "/_calls/* except {for_visitors}"),
      (newcomer, "/_calls/* except /_calls/account/* {for_visitors}"),
      (copy teacher, "/_calls/entries/hand_in /_calls/tries/score"),
    ],
    leavers: [(leaver, teacher.new_call(Server.people.set_disabled(leaver_id, true)))],
  }
}
