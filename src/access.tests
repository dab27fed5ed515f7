import server/access_test { Customer }
import server/scenarios { anonymous }
import server/two_worlds
import ./account { joined, signed_in }
import ./main { play }
import ./people { enrolled, invited }
import ./planning { march, set_melody }

// This fails if a pupil can see or change what's another's, or use what's only for teachers. It
// finds each export by itself.
test "each route keeps users apart" with scenarios {
  set_time_limit(5m)
  access_test.run(play, set_up_users, [
    :shared("/_calls/account/join"),
    :shared("/_calls/reset/*"),
  ])
}

// This plays a scene twice, changing only a secret, and fails if any route then sends an outsider
// something different.
test "only a teacher can tell what a pupil's email address is" with scenarios {
  set_time_limit(5m)
  two_worlds.run(play, worlds => {
    (teacher, bo) = (signed_in("teacher"), enrolled("bo"))
    _ = worlds.secretly_either(
      owner: teacher,
      outsiders: [bo, anonymous()],
      () => teacher.post_call(Server.people.invite("Ann", "ann@example.com", :pupil)),
      () => teacher.post_call(Server.people.invite("Ann", "amy@example.com", :pupil)),
    )
  })
}

// This is called for each of two pupils, on one server.
fn set_up_users(name: Str) -> Customer {
  (pupil, signed_out, teacher) = (enrolled(name), joined("old-{name}"), signed_in("teacher"))
  expect signed_out.post("/_calls/sign_out", "").status() == 204
  (leaver, leaver_id) = invited("left-{name}", :teacher)
  set_melody(march(1))
  Customer {
    people: [pupil],
    staff: [copy teacher],
    staff_only: [
      "/_calls/people/*", "/_calls/planning/*", "/_calls/studio/update",
      "/_calls/studio/zone_names",
    ],
    refused: [(signed_out, "/_calls/account/me")],
    leavers: [(leaver, teacher.new_call(Server.people.set_disabled(leaver_id, true)))],
  }
}
