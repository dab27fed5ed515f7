// Correcting a name, and telling apart people who share one.
import calls { Edit }
import tasks
import test_tabs { BrowserTab, css }
import server/scenarios { TestClient, anonymous, checkpoint, wait }
import ../share/reach { HandSize }
import ./account { joined, mailed_code, signed_in, UserName }
import ./entries { enter }
import ./main { play }
import ./people { enrolled, invited, measure }
import ./planning { march, set_melody }

// For a name that couldn't be part of an address.
fn enrolled_as(login: Str, name: UserName) -> TestClient {
  (email, since) = ("{login}@example.com", checkpoint())
  anonymous().send(Server.account.join(name, email, "a-password", none))
  anonymous().send(Server.account.join(name, email, "a-password", mailed_code(login, since)))
  pupil = signed_in(login)
  measure(pupil, HandSize.medium.reach)
  pupil
}

fn rename_by_form(office: BrowserTab, name: Str, new_name: Str) {
  office.click("Pupils")
  office.click(css("a.row-link[aria-label='{name}']"))
  office.type("Name", new_name)
  office.click("Save name")
}

fn flagged_names(office: BrowserTab) -> List<Text> {
  office.visit("/pupils")
  office.texts(css("tr:has(.shared-name) .name")).sorted()
}

test "a corrected name is on past boards, and ties are listed by it" with scenarios, test_tabs {
  play(() => {
    set_melody(march(1))
    for pupil in [enrolled_as("one", "Emma"), enrolled_as("two", "émma")] {
      enter(pupil, [1, 2, 3, 5])
    }

    wait(24h)
    office = signed_in("teacher").open_tab("/standings")
    expect office.texts(css("tbody .stars")) == ["10", "10"]
    expect flagged_names(office) == ["Emma", "émma"]
    rename_by_form(office, "Emma", "Zoe B")
    expect flagged_names(office).is_empty()
    for address in ["/days/2027-03-01", "/standings"] {
      office.visit(address)
      expect office.texts(css("tbody :is(.place, .name, .stars)"))
        == ["1", "émma", "10", "1", "Zoe B", "10"]
    }
  })
}

test "the first teacher changes her own name, within the usual limits" with scenarios, test_tabs {
  play(() => {
    teacher = signed_in("teacher")
    office = teacher.open_tab("/")
    rename_by_form(office, "Teacher", "Studio head")
    expect office.texts(css("h1")) == ["Studio head"]

    office.type("Name", each("  ", "x".repeat(101)))
    office.click("Save name")
    expect office.is_visible("Enter a name of up to 100 characters.")
    me = teacher.send(Server.account.me())
    expect me.name == "Studio head" and me.role is :teacher
  })
}

test "a teacher can rename every kind of person, and nothing else about them changes"
    with scenarios, test_tabs {
  play(() => {
    teacher = signed_in("teacher")
    _ = (enrolled("pupil"), joined("newcomer"), invited("colleague", :teacher))
    teacher.send(Server.people.set_disabled(invited("leaver").1, true))
    teacher.send(Server.people.invite("guest", "guest@example.com", :pupil))
    office = teacher.open_tab("/")
    var everyone = teacher.send(Server.people.list())
    for at in 0..everyone.size {
      rename_by_form(office, everyone[at].name, "Person {at}")
      everyone[at].name = "Person {at}"
      expect teacher.send(Server.people.list()) == everyone
    }
  })
}

test "a pupil can't change their own name, or a classmate's" with scenarios {
  play(() => {
    ((ann, id), bo) = (invited("ann"), enrolled("bo"))
    measure(ann, HandSize.medium.reach)
    for pupil in [copy ann, bo] {
      expect pupil.send(Server.people.rename(id, Edit.of("ann", "Annie"))) fails e
        and e.kind is :forbidden
    }

    expect ann.send(Server.account.me()).name == "ann"
  })
}

test "if two teachers change a name at once, one of them is refused" with scenarios {
  play(() => {
    (ann, id) = invited("ann")
    teachers = [signed_in("teacher"), invited("colleague", :teacher).0]
    names: List<UserName> = ["Anne", "Annie"]
    simulate(only: [], () => {
      accepted = tasks.map_index(2, i => {
        teachers[i].post_call(Server.people.rename(id, Edit.of("ann", names[i]))).status() == 200
      })

      expect accepted[0] != accepted[1]
      expect ann.send(Server.account.me()).name == if accepted[0] { "Anne" } else { "Annie" }
    })
  })
}

test "the teacher's list flags just the people whose names read alike" with scenarios, test_tabs {
  play(() => {
    teacher = signed_in("teacher")
    alike: List<UserName> = [
      "TEACHER",
      "Zoë B",
      "zoe\u{308} b",
      " Zoe  B ",
      "Łukasz",
      "lukasz",
      "Алёна",
      "АЛЕНА",
    ]
    for i, name in alike + ["Zoe", "ZoeB", "Zoe C", "李明", "李娜"] {
      teacher.send(Server.people.invite(name, "p{i}@example.com", :pupil))
    }

    expect flagged_names(teacher.open_tab("/")) == [
      "TEACHER",
      "Teacher",
      "Zoe B",
      "Zoë B",
      "lukasz",
      "zoe\u{308} b",
      "Łukasz",
      "АЛЕНА",
      "Алёна",
    ]
  })
}
