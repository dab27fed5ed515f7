// A melody that's set again mustn't give away the open day's answer.
import test_tabs { css }
import server/scenarios { TestClient, becomes_true, wait }
import ../share/music
import ./account { signed_in }
import ./days
import ./entries { enter }
import ./main { play }
import ./melodies { c_major_scale }
import ./people { enrolled }
import ./planning { march, set_melody }
import ./results { outcome_on }
import ./standings
import ./studio { change_settings }

// The first and third of March have the same scale. Ann hands in on the first, and Bo doesn't.
fn repeat_the_scale() -> (TestClient, TestClient) {
  (ann, bo) = (enrolled("Ann"), enrolled("Bo"))
  for day in [1, 3] { set_melody(march(day), c_major_scale) }
  enter(ann, [1, 2, 3, 1, 2, 3, 4, 5])
  (ann, bo)
}

test "a day's fingerings are hidden from everyone while its melody is open again" with scenarios {
  play(() => {
    ((ann, bo), teacher) = (repeat_the_scale(), signed_in("teacher"))
    ann_id = copy ann.send(Server.account.me()).id
    wait(24h)
    for pupil in [copy ann, copy bo] { expect outcome_on(pupil, 1).review?.best.total == 2 }

    wait(24h)
    for person in [copy ann, copy bo, copy teacher] {
      expect outcome_on(person, 1).review is none and outcome_on(person, 1, ann_id).review is none
      expect person.send(Server.days.show(march(1))).entry is none
      expect outcome_on(person, 1).board.map(it => (it.place, it.name, it.stars))
        == [(1, "Ann", 10)]
      expect person.send(Server.standings.list(:week)).map(it => (it.place, it.name, it.stars))
        == [(1, "Ann", 10)]
    }

    wait(24h)
    expect outcome_on(teacher, 1).review?.played?.fingers == [1, 2, 3, 1, 2, 3, 4, 5]
    for day in [1, 3] {
      for pupil in [copy ann, copy bo] { expect outcome_on(pupil, day).review?.best.total == 2 }
    }
  })
}

test "fingerings return at once if the open day's melody stops being alike" with scenarios {
  play(() => {
    ann = enrolled("Ann")
    set_melody(march(1), "C4 D4 E4 F4 G4")
    set_melody(march(2), "G4 A4 B4 C5 D5")
    wait(24h)
    expect outcome_on(ann, 1).review is none
    set_melody(march(2), "G4 A4 B4 C5 E5")
    expect outcome_on(ann, 1).review?.best.fingers == [1, 2, 3, 4, 5]
  })
}

test "of two alike days that are open together, the first is hidden from when it ends"
    with scenarios {
  play(() => {
    ann = enrolled("Ann")
    for day in [1, 2] { set_melody(march(day)) }
    enter(ann, [1, 2, 3, 5])
    wait(7h)
    change_settings(zone_name: "Asia/Tokyo")
    enter(ann, [1, 2, 4, 5])
    expect ann.send(Server.days.show(march(1))).entry?.fingers == [1, 2, 3, 5]

    wait(8h)
    expect ann.send(Server.days.show(march(1))).entry is none and outcome_on(ann, 1).review is none
    expect outcome_on(ann, 1).hidden_until == march(2).start_of_day() + 15h
    expect ann.send(Server.days.show(march(2))).entry?.fingers == [1, 2, 4, 5]

    wait(15h)
    expect ann.send(Server.days.show(march(1))).entry?.fingers == [1, 2, 3, 5]
    expect outcome_on(ann, 1).review?.played?.fingers == [1, 2, 3, 5]
  })
}

fn notes_on(person: TestClient, day: Int) -> Text {
  music.write_notes(person.send(Server.days.show(march(day))).puzzle?.melody.notes else never)
}

test "annotations don't stop a repeat from hiding a day, and its given fingers are hidden too"
    with scenarios {
  play(() => {
    (ann, bo, teacher) = (enrolled("Ann"), enrolled("Bo"), signed_in("teacher"))
    (first, second) = ("C4-1 D4 E4 / G4 A4 B4", "C4 D4 E4 C5-2 D5 E5")
    set_melody(march(1), first)
    enter(ann, [1, 2, 3, 1, 2, 3])
    expect teacher.send(Server.planning.repeat_of(march(2), :right, second)) == march(1)
    set_melody(march(2), second)

    wait(24h)
    expect notes_on(teacher, 1) == first and outcome_on(teacher, 1).review is none
    for pupil in [copy ann, copy bo] {
      expect notes_on(pupil, 1) == "C4 D4 E4 / G4 A4 B4" and notes_on(pupil, 2) == second
      expect pupil.send(Server.days.show(march(1))).entry is none
      expect outcome_on(pupil, 1).review is none and outcome_on(pupil, 1).board.size == 1
    }

    set_melody(march(2), "C4 D4 E4 C5-2 D5 F5")
    expect ann.send(Server.days.show(march(1))).entry?.fingers == [1, 2, 3, 1, 2, 3]
    for pupil in [copy ann, copy bo] {
      expect notes_on(pupil, 1) == first and outcome_on(pupil, 1).review is not none
    }
  })
}

test "two alike days that are open together each show their own given fingers" with scenarios {
  play(() => {
    ann = enrolled("Ann")
    set_melody(march(1), "C4-1 E4 G4 C5")
    set_melody(march(2), "C4 E4-2 G4 C5")
    enter(ann, [1, 2, 3, 5])
    wait(7h)
    change_settings(zone_name: "Asia/Tokyo")
    expect notes_on(ann, 1) == "C4-1 E4 G4 C5" and notes_on(ann, 2) == "C4 E4-2 G4 C5"
    wait(8h)
    expect notes_on(ann, 1) == "C4 E4 G4 C5" and notes_on(ann, 2) == "C4 E4-2 G4 C5"
    wait(15h)
    expect notes_on(ann, 1) == "C4-1 E4 G4 C5"
  })
}

// ## Through the page

test "a hidden day shows its melody and board, and says when its fingerings return"
    with scenarios, test_tabs {
  play(() => {
    _ = repeat_the_scale()
    wait(48h)
    tab = signed_in(each("Ann", "Bo", "teacher")).open_tab("/days/2027-03-01")
    expect tab.has_text(
      css(".alert"),
      "hidden, because a puzzle that's open now has the same moves",
    )
    expect tab.has_text(css(".alert"), "They return when it ends, on Mar 4, 2027, 12:00")
    expect tab.texts(css(".note-name")) == ["C4", "D4", "E4", "F4", "G4", "A4", "B4", "C5"]
    expect tab.texts(css("tbody :is(.place, .name, .stars)")) == ["1", "Ann", "10"]
    expect tab.count(css(".finger-chip, .key-label, .bill, tbody a")) == 0
    expect not tab.received_text().contains(`"fingers":[`)
  })
}

test "a screen that's left open hides its fingerings at midnight, and shows them a day later"
    with scenarios, test_tabs {
  play(() => {
    (ann, _) = repeat_the_scale()
    wait(38h + 59m)
    tab = ann.open_tab("/days/2027-03-01")
    expect tab.count(css(".finger-chip")) == 16 and tab.received_text().contains(`"fingers":[`)
    expect becomes_true(70s, () => tab.count(css(".finger-chip")) == 0)
    wait(24h)
    expect becomes_true(10s, () => tab.count(css(".finger-chip")) == 16)
    expect tab.count(css("main .alert")) == 0
  })
}

test "a hidden day's staff has its break, and only the teacher's has its given finger"
    with scenarios, test_tabs {
  play(() => {
    _ = enrolled("Ann")
    set_melody(march(1), "C4-1 D4 E4 / G4 A4 B4")
    set_melody(march(2), "C4 D4 E4 C5-2 D5 E5")
    wait(24h)
    (name, given) = each(("Ann", ""), ("teacher", "1"))
    tab = signed_in(name).open_tab("/days/2027-03-01")
    expect tab.count(css(".note")) == 6 and tab.count(css(".break")) == 1
    expect tab.texts(css(".finger-chip")).join("") == given
    expect tab.received_text().contains(`"given":1`) == (name == "teacher")
    tab.click("Today")
    expect tab.texts(css("#note-3 .given")) == ["2"]
  })
}
