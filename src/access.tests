import calls { Edit }
import server/access_test { Customer }
import server/request_search
import server/scenarios { anonymous }
import server/two_worlds
import ./account { joined, signed_in }
import ./entries { enter, entry_call }
import ./main { play }
import ./people { enrolled, invited }
import ./planning { march, set_melody, Tune }
import ./days

// This fails if a pupil can see or change what's another's, or use what's only for teachers. It
// finds each export by itself.
test "each route keeps users apart" with scenarios {
  set_time_limit(5m)
  access_test.run(play_with_puzzle, set_up_users, [
    :shared("/_calls/account/join"),
    :shared("/_calls/reset/*"),
    :shared_reply("POST /_calls/calendar/month"),  // Both count the whole studio's entries.
    :shared_reply("POST /_calls/entries/count"),
  ])
}

// This plays a scene twice, changing only a secret, and fails if any route then sends an outsider
// something different.
test "only a teacher can tell what a pupil's email address is" with scenarios {
  set_time_limit(5m)
  two_worlds.run(play, worlds => {
    (teacher, bo) = (signed_in("teacher"), enrolled("bo"))
    _ = worlds.secretly_either(
      owner: teacher,
      outsiders: [bo, anonymous()],
      () => teacher.post_call(Server.people.invite("Ann", "ann@example.com", :pupil)),
      () => teacher.post_call(Server.people.invite("Ann", "amy@example.com", :pupil)),
    )
  })
}

test "until the day ends, nobody can tell which fingers a pupil chose" with scenarios {
  set_time_limit(5m)
  two_worlds.run(play, worlds => {
    (ann, bo, teacher) = (enrolled("ann"), enrolled("bo"), signed_in("teacher"))
    set_melody(march(1))
    (easy, awkward) = (entry_call(ann, [1, 2, 3, 5]), entry_call(ann, [3, 3, 3, 3]))
    _ = worlds.secretly_either(
      owner: ann,
      outsiders: [copy bo, teacher, anonymous()],
      () => ann.post_call(easy),
      () => ann.post_call(awkward),
    )
    enter(bo, [1, 2, 3, 5])
  })
}

test "a pupil can't tell anything about tomorrow's melody" with scenarios {
  set_time_limit(5m)
  two_worlds.run(play, worlds => {
    (ann, teacher) = (enrolled("ann"), signed_in("teacher"))
    tune = Edit.of(none, some(Tune { title: "Surprise", notes: "C4 D4 E4 F4" }))
    _ = worlds.secretly(
      owner: teacher,
      outsiders: [copy ann, anonymous()],
      () => teacher.post_call(Server.planning.save(march(2), tune)),
    )
    _ = ann.post_call(Server.days.show(march(2)))
  })
}

// This sends generated requests, moves the clock and restarts the server.
test "no request breaks a rule or gets a 500" (seed: request_search.Seed) with scenarios {
  set_time_limit(5m)
  request_search.run(play_with_puzzle, seed, set_up_users)
}

fn play_with_puzzle(scene: fn()) {
  play(() => {
    set_melody(march(1))
    scene()
  })
}

// This is called for each of two pupils, on one server.
fn set_up_users(name: Str) -> Customer {
  (pupil, signed_out, teacher) = (enrolled(name), joined("old-{name}"), signed_in("teacher"))
  expect signed_out.post("/_calls/sign_out", "").status() == 204
  (leaver, leaver_id) = invited("left-{name}", :teacher)
  enter(pupil, [1, 2, 3, 5])
  set_melody(march(2))
  Customer {
    people: [pupil],
    staff: [copy teacher],
    staff_only: [
      "/_calls/people/*", "/_calls/planning/*", "/_calls/entries/handed_in",
      "/_calls/studio/update", "/_calls/studio/zone_names",
    ],
    refused: [(signed_out, "/_calls/account/me")],
    leavers: [(leaver, teacher.new_call(Server.people.set_disabled(leaver_id, true)))],
  }
}
