import test_tabs { css, open_blank_tab }
import server/scenarios { wait }
import ../share/costs { Costs, usual_costs }
import ../share/music { Note }
import ./account { joined, sign_in_by_form, signed_in }
import ./main { play }
import ./melodies { arpeggio }
import ./people { enrolled }
import ./plain_scoring { are_scored_alike, melody_of }
import ./studio { change_settings }
import ./days

// A scene starts on the first of March 2027, just after 09:00 UTC.
pub fn march(day: Int) -> Date { Date.of(2027, 3, day) else panic("March has no such day") }

pub fn set_melody(
  date: Date,
  notes: Str = arpeggio,
  title: Title = "Arpeggio",
  hand: Hand = :right,
) {
  teacher = signed_in("teacher")
  was = teacher.send(Server.planning.plan(date)).tune
  _ = teacher.send(Server.planning.save(date, Edit.of(was, some(Tune { title, hand, notes }))))
}

test "a pupil sees a melody from the start of its day, and not before" with scenarios {
  play(() => {
    ann = enrolled("ann")
    set_melody(march(2))
    expect ann.send(Server.days.show(march(2))).puzzle is none
    expect signed_in("teacher").send(Server.days.show(march(2))).puzzle?.phase == :upcoming
    wait(15h)
    expect ann.send(Server.days.show(none)).puzzle?.phase == :open
    expect joined("mal").send(Server.days.show(none)) fails e and e.kind is :forbidden
  })
}

test "a melody that can't be played, or a day that can't have one, is refused" with scenarios {
  play(() => {
    expect set_melody(march(1), "C4 D4") fails e and e.message.contains("needs 4 to 24 notes")
    expect set_melody(march(1), "C2 D4 E4 F4") fails e and e.message.contains("C2 is outside")
    expect set_melody(Date { year: 2027, month: 2, day: 28 }) fails e
      and e.message.contains("That day is over")
    expect set_melody(Date { year: 9999, month: 12, day: 31 }) fails e and e.kind is :invalid
  })
}

test "a melody can be changed or removed until its day is over" with scenarios {
  play(() => {
    teacher = signed_in("teacher")
    for day in [1, 2] { set_melody(march(day)) }
    first = teacher.send(Server.planning.plan(march(1))).tune else never
    set_melody(march(2), title: "Broken chord")
    wait(15h)

    expect set_melody(march(1), title: "Too late") fails e and e.kind is :forbidden
    expect teacher.send(Server.planning.remove(march(1), Seen.of(first))) fails e
      and e.kind is :forbidden
    expect teacher.send(Server.planning.remove(march(2), Seen.of(first))) fails e
      and e.code == "changed_elsewhere"
    teacher.send(Server.planning.remove(march(2), Seen.of(Tune { ..first, title: "Broken chord" })))
    expect teacher.send(Server.days.show(none)).puzzle is none
  })
}

test "a pupil can't plan a day" with scenarios {
  play(() => {
    (ann, tune) = (enrolled("ann"), Tune { title: "Arpeggio", notes: arpeggio })
    set_melody(march(2))
    expect ann.send(Server.planning.plan(march(2))) fails e and e.kind is :forbidden
    expect ann.send(Server.planning.save(march(1), Edit.of(none, some(tune)))) fails e
      and e.kind is :forbidden
    expect ann.send(Server.planning.remove(march(2), Seen.of(tune))) fails e
      and e.kind is :forbidden
  })
}

test "a melody is still a repeat if it's spelled with flats, or is an octave higher"
    with scenarios {
  play(() => {
    set_melody(march(1), "D4 E4 F#4 G4")
    again = each("D4 E4 Gb4 G4", "D5 E5 F#5 G5")
    expect signed_in("teacher").send(Server.planning.repeat_of(march(2), :right, again)) == march(1)
  })
}

const key_names: [Str] = ["C", "Db", "D", "Eb", "E", "F", "F#", "G", "G#", "A", "Bb", "B"]

// The melody on other keys, upright and upside down, and with its last note right or wrong.
fn variations(melody: Melody) -> List<Text> {
  first = melody.notes[0].pitch()
  var all = List<Text>()
  for start in first - 12..=first + 12 {
    for (direction, slip) in [(1, 0), (-1, 0), (1, 1)] {
      var keys = melody.notes.map(note => start + direction * (note.pitch() - first))
      keys[keys.size - 1] += slip
      all.push(keys.map(key => "{key_names[key.floor_mod(12)]}{key / 12 - 1}").join(" "))
    }
  }

  all
}

test "the teacher is warned of just those melodies that are scored like another day's" (
  hand: Hand,
  notes: [Note; 4],
  is_annotated: Bool,
) with scenarios {
  set_time_limit(2m)
  play(() => {
    (teacher, earlier) = (signed_in("teacher"), melody_of(hand, notes, is_annotated))
    set_melody(march(1), music.write_notes(earlier.notes), hand: hand)
    for typed in variations(earlier) {
      for other_hand in Hand.all {
        later = Melody.read(other_hand, typed) catch _ { continue }
        warning = teacher.send(Server.planning.repeat_of(march(2), other_hand, typed))
        expect warning == if are_scored_alike(earlier, later) { some(march(1)) } else { none }
      }
    }
  })
}

test "new settings apply to days that aren't over, even where the clocks change" with scenarios {
  play(() => {
    for day in [1, 13, 14] { set_melody(march(day)) }
    wait(24h)
    dearer = Costs { ..usual_costs, lift: 9 }
    change_settings(costs: dearer, zone_name: "America/New_York")

    teacher = signed_in("teacher")
    shown = [1, 13, 14].map(day => teacher.send(Server.days.show(march(day))).puzzle else never)
    expect shown.map(puzzle => puzzle.costs) == [usual_costs, dearer, dearer]
    expect shown.map(puzzle => time.format(puzzle.closes))
      == ["2027-03-02T00:00:00.000Z", "2027-03-14T05:00:00.000Z", "2027-03-15T04:00:00.000Z"]
  })
}

test "today is the studio's date" with scenarios {
  play(() => {
    change_settings(zone_name: "Pacific/Honolulu")
    yesterday = Date { year: 2027, month: 2, day: 28 }
    set_melody(yesterday)
    shown = signed_in("teacher").send(Server.days.show(none))
    expect shown.date == yesterday and shown.puzzle?.phase == :open
  })
}

// ## Reminders

test "the teacher is reminded of what's left to do" with scenarios, test_tabs {
  play(() => {
    tab = signed_in("teacher").open_tab("/")
    expect tab.texts(css(".reminders span"))
      == ["The studio has no pupils yet.", "Tomorrow has no melody yet."]
    _ = (enrolled("ann"), joined("bo"))
    set_melody(march(2))
    tab.reload()
    expect tab.texts(css(".reminders span")) == ["1 pupil is waiting to be measured."]
  })
}

test "a teacher who isn't on UTC is led to set her own time zone" with scenarios, test_tabs {
  play(() => {
    tab = open_blank_tab()
    tab.set_time_zone("Europe/Berlin")
    tab.visit("/")
    sign_in_by_form(tab, "teacher", "a-password")
    tab.click("Set the time zone")
    tab.click("Use this device's zone, Europe/Berlin")
    tab.click("Save")
    tab.click("Today")
    expect tab.is_visible("Plan tomorrow") and not tab.is_visible("Set the time zone")
  })
}
