import test_tabs { css, open_tab }
import server/scenarios { TestClient, anonymous, becomes_true, checkpoint }
import ../share/reach { HandSize }
import ./account { joined, mailed_code, signed_in }
import ./main { play }
import ./people
import ./reset
import ./roles { Role }

// Returns someone whom the teacher has invited, and their account's id.
pub fn invited(name: Str, role: Role = :pupil) -> (TestClient, Text) {
  (teacher, since) = (signed_in("teacher"), checkpoint())
  teacher.send(Server.people.invite(name, "{name}@example.com", role))
  anonymous().send(Server.reset.set_password(mailed_code(name, since), "a-password"))
  (signed_in(name), id_of(teacher, name))
}

// Returns a pupil who has joined, and whose reach the teacher has recorded.
pub fn enrolled(name: Str, size: HandSize = :medium) -> TestClient {
  pupil = joined(name)
  measure(pupil, size.reach)
  pupil
}

pub fn measure(pupil: TestClient, reach: Reach) {
  me = pupil.send(Server.account.me())
  _ = signed_in("teacher").send(Server.people.record_reach(me.id, Edit.of(me.reach, some(reach))))
}

pub fn id_of(staff: TestClient, name: Str) -> Text {
  everyone = staff.send(Server.people.list())
  copy (everyone.first_where(it => it.email.equals_no_case_ascii("{name}@example.com"))
    else panic("not listed")).id
}

test "a teacher invites another, demotes them, and disables them" with scenarios, test_tabs {
  play(() => {
    (office, since) = (signed_in("teacher").open_tab("/"), checkpoint())
    office.click("Pupils")
    office.type("Their name", "ann")
    office.type("Their email", "ann@example.com")
    office.type("Their role", "teacher")
    office.click("Invite")
    anonymous().send(Server.reset.set_password(mailed_code("ann", since), "a-password"))

    ann = signed_in("ann")
    expect ann.send(Server.people.list()).size == 2
    expect becomes_true(5s, () => office.texts(css("td .badge")) == ["Teacher", "Teacher"])
    office.click("ann")
    office.click("Make them a pupil")
    expect ann.send(Server.people.list()) fails e and e.kind is :forbidden
    office.click("Disable")
    expect ann.send(Server.people.list()) fails e and e.kind is :signed_out
  })
}

test "a pupil can't invite anyone, give a role, or record their own reach" with scenarios {
  play(() => {
    (ann, id) = invited("ann")
    expect ann.send(Server.people.invite("cy", "cy@example.com", :pupil)) fails e
      and e.kind is :forbidden
    expect ann.send(Server.people.set_role(id, :teacher)) fails e and e.kind is :forbidden
    expect ann.send(
      Server.people.record_reach(id, Edit.of(none, some(HandSize.large.reach)))
    ) fails e and e.kind is :forbidden
  })
}

test "a teacher can disable another, even the first, but not themselves" with scenarios {
  play(() => {
    ((ann, ann_id), first) = (invited("ann", :teacher), signed_in("teacher"))
    ann.send(Server.people.set_disabled(id_of(ann, "teacher"), true))
    expect first.send(Server.people.list()) fails e and e.kind is :signed_out
    expect ann.send(Server.people.set_disabled(ann_id, true)) fails e and e.kind is :forbidden
  })
}

test "a teacher can withdraw an invitation, but not once it's been accepted" with scenarios {
  play(() => {
    (teacher, (bo, bo_id)) = (signed_in("teacher"), invited("bo"))
    measure(bo, HandSize.small.reach)
    teacher.send(Server.people.invite("cy", "cy@example.com", :pupil))
    cy_id = id_of(teacher, "cy")
    expect bo.send(Server.people.withdraw(cy_id)) fails e and e.kind is :forbidden
    teacher.send(Server.people.withdraw(cy_id))
    expect teacher.send(Server.people.withdraw(bo_id)) fails _

    expect teacher.send(Server.people.list()).map(it => (it.name, it.reach)).sorted_by(it => it.0)
      == [("Teacher", none), ("bo", some(HandSize.small.reach))]
  })
}

test "a newcomer waits until the teacher has recorded their reach" with scenarios, test_tabs {
  play(() => {
    ann = joined("ann")
    (home, office) = (ann.open_tab("/"), signed_in("teacher").open_tab("/pupils"))
    expect home.has_text(css("main"), "as soon as your teacher")
    expect home.count(css(".brand")) == 1 and home.is_visible("Sign out")
    expect office.texts(css("td .badge")) == ["Needs measuring", "Teacher"]

    office.click("ann")
    office.click("Small hand")
    office.type("Whole hand, 1 to 5", "9")
    office.type("Fingers 1 to 2", "10")
    office.click("Save reach")
    expect office.has_text(css("form"), "The whole hand has to reach at least as far")
    office.type("Fingers 1 to 2", "5")
    office.type("Fingers 2 to 3", "4")
    office.type("Fingers 3 to 4", "1")
    office.type("Fingers 4 to 5", "3")
    office.click("Save reach")

    expect office.is_visible("Major 6th") and office.texts(css("td .badge")) == ["Pupil", "Teacher"]
    expect ann.send(Server.account.me()).reach
      == Reach { one_two: 5, two_three: 4, three_four: 1, four_five: 3, span: 9 }
    expect becomes_true(5s, () => not home.has_text(css("main"), "as soon as your teacher"))
  })
}

test "a pupil who opens the teacher's screens is told that they may not" with scenarios, test_tabs {
  play(() => {
    tab = enrolled("ann").open_tab(each("/pupils", "/plan/2027-03-02"))
    expect tab.texts(css("h1")) == ["You don't have permission to do that."]
    tab.click("Go to today's puzzle")
    expect tab.texts(css("h1")) == ["No melody"] and not tab.is_visible("Pupils")
  })
}

test "a reach isn't overwritten from a form that began before it was recorded" with scenarios {
  play(() => {
    ann = enrolled("ann", :small)
    id = copy ann.send(Server.account.me()).id
    stale = Server.people.record_reach(id, Edit.of(none, some(HandSize.large.reach)))
    expect signed_in("teacher").send(stale) fails e and e.code == "changed_elsewhere"
    expect ann.send(Server.account.me()).reach == HandSize.small.reach
  })
}
