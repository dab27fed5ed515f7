import calls { Seen }
import test_tabs { css }
import server/scenarios { anonymous, becomes_true, wait }
import ../share/costs { usual_costs }
import ./account { joined, signed_in }
import ./days
import ./entries { enter }
import ./main { play }
import ./people { enrolled }
import ./planning { march, set_melody }

pub fn change_settings(costs: Costs? = none, zone_name: Str? = none) {
  teacher = signed_in("teacher")
  was = teacher.send(Server.studio.settings())
  wanted = Settings { costs: costs else was.costs, zone_name: zone_name else was.zone_name }
  _ = teacher.send(Server.studio.update(Edit.of(was, wanted)))
}

pub table TimeZone | zone_name: Str {
  far_east         | "Pacific/Kiritimati"
  far_west         | "Pacific/Pago_Pago"
  east             | "Asia/Tokyo"
  middle           | "UTC"
}

// A zone may be refused, but only because it would end a day.
pub fn ask_for_zone(zone: TimeZone) {
  change_settings(zone_name: zone.zone_name) catch e { expect e.message.contains("would end") }
}

test "a pupil sees the costs that the teacher sets, and their own reach" with scenarios, test_tabs {
  play(() => {
    (ann, office) =
      (enrolled("ann").open_tab("/scoring"), signed_in("teacher").open_tab("/scoring"))
    expect ann.texts(css(".price")) == ["2", "2", "3", "5", "1"]
    expect not ann.is_visible("Save")

    office.type("Stretch", "1")
    office.type("Thumb crossing", "4")
    office.type("Thumb on a black key", "0")
    office.type("Finger change", "6")
    office.type("Lift", "21")
    office.click("Save")
    expect office.is_visible("Choose a cost from 0 to 20.")
    office.type("Lift", "20")
    office.click("Save")
    expect becomes_true(5s, () => ann.texts(css(".price")) == ["1", "4", "0", "20", "6"])

    // A medium hand has gaps of 6, 3, 2 and 2, and spans 10.
    expect ann.texts(css(".reaches dt"))
      == ["1–2", "1–3", "1–4", "1–5", "2–3", "2–4", "2–5", "3–4", "3–5", "4–5", "Crossing", "Lift"]
    expect ann.texts(css(".reaches dd"))
      == ["6", "9", "10", "10", "3", "5", "7", "2", "4", "2", "3", "10"]
  })
}

test "the teacher picks a time zone, which has to be a real one" with scenarios, test_tabs {
  play(() => {
    teacher = signed_in("teacher")
    office = teacher.open_tab("/scoring")
    office.type("Time zone", "new y")
    office.click("America/New_York")
    office.click("Save")
    expect teacher.send(Server.studio.settings()).zone_name == "America/New_York"
    expect change_settings(zone_name: each("", "Mars/Olympus", "../UTC")) fails e
      and e.message.contains("isn't a time zone")
  })
}

test "only the studio sees its settings, and only a teacher changes them" with scenarios {
  play(() => {
    ann = enrolled("ann")
    was = ann.send(Server.studio.settings())
    change = Edit.of(was, Settings { ..was, zone_name: "Asia/Tokyo" })
    expect ann.send(Server.studio.update(change)) fails e and e.kind is :forbidden
    expect joined("mal").send(Server.studio.settings()) fails e and e.kind is :forbidden
    expect anonymous().send(Server.studio.settings()) fails e and e.kind is :signed_out
  })
}

// Midnight in Tokyo is 15:00 UTC.
test "a zone that would end today at once is refused, along with its costs" with scenarios {
  play(() => {
    (ann, teacher) = (enrolled("ann"), signed_in("teacher"))
    set_melody(march(1))
    wait(march(1).start_of_day() + each(15h, 16h) - Clock.now())
    dearer = Costs { ..usual_costs, stretch: 4 }
    expect change_settings(costs: dearer, zone_name: "Asia/Tokyo") fails e
      and e.message
        == "That time zone would end March 1 at once. You can remove that day's melody, or change the zone at another time."
    expect ann.send(Server.studio.settings()) == Settings { costs: usual_costs, zone_name: "UTC" }
    expect ann.send(Server.days.show(none)).puzzle?.costs == usual_costs

    if each(true, false) { return enter(ann, [1, 2, 3, 5]) }
    tune = teacher.send(Server.planning.plan(march(1))).tune else never
    teacher.send(Server.planning.remove(march(1), Seen.of(tune)))
    change_settings(costs: dearer, zone_name: "Asia/Tokyo")
    expect ann.send(Server.studio.settings()) == Settings { costs: dearer, zone_name: "Asia/Tokyo" }
  })
}

// Kiritimati is 25 hours ahead of Pago Pago, so this move would skip the second of March.
test "a zone can't end a day that hasn't begun, either" with scenarios, test_tabs {
  play(() => {
    change_settings(zone_name: "Pacific/Pago_Pago")
    set_melody(march(2))
    wait(25h + 30m)
    office = signed_in("teacher").open_tab("/scoring")
    office.type("Time zone", "kiritim")
    office.click("Pacific/Kiritimati")
    office.click("Save")
    expect office.has_text(css("form"), "That time zone would end March 2 at once.")
    expect signed_in("teacher").send(Server.days.show(march(2))).puzzle?.phase == :upcoming
  })
}

test "a zone that only shortens today is accepted" with scenarios {
  play(() => {
    ann = enrolled("ann")
    set_melody(march(1))
    wait(5h)
    change_settings(zone_name: "Asia/Tokyo")
    shown = ann.send(Server.days.show(march(1))).puzzle else never
    expect shown.phase is :open and shown.closes == march(1).start_of_day() + 15h
    wait(1h)
    expect ann.send(Server.days.show(march(1))).puzzle?.phase == :over
  })
}
