// Titles and names have to stay inside the screen. These scenes run in Chromium, which has layout.
import calls { Edit }
import test_tabs { BoundingBox, BrowserTab, css }
import server/scenarios { TestClient, wait }
import ../share/reach { Finger }
import ./account { joined, signed_in, UserName }
import ./boxes { right_of }
import ./entries { enter }
import ./main { play }
import ./melodies { fullest_melody }
import ./people { enrolled }
import ./planning { march, set_melody, Title }
import ./results { play_first_day }
import ./screens { open_try }
import ./studio { change_settings }

test "a title that's one long word stays inside a phone's screen" with scenarios, test_tabs {
  play(() => {
    ann = enrolled("ann")
    set_melody(march(1), title: "Donaudampfschifffahrtsgesellschaftskapitaenswalzer")
    (later, selector) = each((0h, "h1"), (24h, ".news"))
    wait(later)
    tab = ann.open_tab("/")
    tab.resize(390, 800)
    box = tab.bounding_box(css(selector, showing: "Donau"))
    expect 0.0 <= box.x and box.x + box.width <= 390.0
    expect not tab.overflows_horizontally(css("html, {selector}"))
  })
}

// Returns their id.
fn give_widest_name(person: TestClient) -> Text {
  me = person.send(Server.account.me())
  change = Edit.of(UserName(me.name), UserName("W".repeat(100)))
  _ = signed_in("teacher").send(Server.people.rename(me.id, change))
  me.id
}

fn check_fit(tab: BrowserTab, width: Int, selector: Str) {
  holders = css(selector, showing: "WWWW")
  expect tab.bounding_boxes(holders).all(box => -1.0 <= box.x and box.x + box.width <= F64(width))
  expect not tab.overflows_horizontally(holders)
}

// Finds each element that has a wide title or name in it, so a new one is checked too.
fn check_all_fit(tab: BrowserTab, width: Int) {
  // A data table reaches a little past its own edge and that of `.with-aside`, whatever is in it.
  // The toasts have a wrapper with no box to measure.
  check_fit(tab, width, "body :not(table, .with-aside, :has(> .toasts))")
  expect not tab.overflows_horizontally(css("html"))
}

// Returns the tab, on the last of these screens.
fn check_screens(person: TestClient, width: Int, addresses: [Text]) -> BrowserTab {
  tab = person.open_tab("/")
  tab.resize(width, 800)
  for address in addresses {
    tab.visit(address)
    check_all_fit(tab, width)
  }

  tab
}

test "the widest titles and names fit on every screen that shows one" with scenarios, test_tabs {
  set_time_limit(2m)
  width = each(320, 390, 800, 1280)
  play(() => {
    (ann, bo, newcomer, teacher) =
      (enrolled("ann"), enrolled("bo"), joined("cy"), signed_in("teacher"))
    ids = [copy ann, copy bo, copy newcomer, copy teacher].map(person => give_widest_name(person))

    // The first of March is over, the next two days are both open, and the fourth is planned.
    title = Title("W".repeat(60))
    set_melody(march(1), "C4 D4 E4 G4", title: title)
    for day in 2..=4 { set_melody(march(day), title: title) }
    for pupil in [copy ann, copy bo] { enter(pupil, [1, 2, 3, 5]) }
    wait(31h)
    enter(bo, [1, 2, 3, 5])
    change_settings(zone_name: "Asia/Tokyo")

    _ = check_screens(newcomer, width, ["/"])
    _ = check_screens(ann, width, [
      "/",
      "/calendar",
      "/standings",
      "/days/2027-03-01?pupil={ids[1]}",
    ])
    office = check_screens(teacher, width, ["/", "/calendar", "/pupils", "/pupils/{ids[0]}"])
    office.click("Make them a teacher")
    check_all_fit(office, width)
    office.click("Cancel")
    office.click("Small hand")
    office.click("Save reach")
    check_all_fit(office, width)
    office.visit("/plan/2027-03-04")
    office.click("Remove melody")
    check_all_fit(office, width)
  })
}

// A table stops being cards at 769, and the style sheet has steps at 928 and 1152.
test "from 768 pixels up, no board, standings or top bar scrolls sideways"
    with scenarios, test_tabs {
  set_time_limit(2m)
  play(() => {
    _ = give_widest_name(play_first_day()[1])
    wait(15h)
    for name in ["Ann", "teacher"] {
      tab = signed_in(name).open_tab("/")
      for address in ["/standings", "/days/2027-03-01"] {
        tab.visit(address)
        for width in [768, 769, 800, 820, 927, 928, 1024, 1151, 1152, 1280] {
          tab.resize(width, 800)
          expect not tab.overflows_horizontally(
            css("html, .shell > header, nav, .board, .board th span")
          )
          edge = right_of(tab.bounding_box(css(".card:has(.board)")))
          expect tab.bounding_boxes(css("tbody .stars")).all(box => right_of(box) < edge)
          expect right_of(tab.bounding_box("Sign out")) <= F64(width - 12)
        }
      }

      tab.close()
    }
  })
}

test "on a phone, the standings and a day's board give each pupil two lines"
    with scenarios, test_tabs {
  play(() => {
    ann = copy play_first_day()[0]
    wait(15h)
    tab = ann.open_tab(each("/standings", "/days/2027-03-01"))
    tab.resize(390, 800)
    for row in 1..=4 {
      top = tab.bounding_boxes(
        css("tbody tr:nth-child({row} of :has(.place)) :is(.place, .name, .stars)")
      )
      rest = tab.bounding_boxes(css("tbody tr:nth-child({row} of :has(.place)) .detail"))
      expect is_one_line(top) and is_one_line(rest) and top.size == 3 and rest.size == 3
      expect top.all(box => box.y + box.height <= rest[0].y)
    }
  })
}

fn is_one_line(boxes: [BoundingBox]) -> Bool {
  middles = boxes.map(box => box.y + box.height / 2.0)
  boxes.all(box => box.height < 32.0 and right_of(box) <= 390.0)
    and middles.all(middle => (middle - middles[0]).abs() < 4.0)
}

const widths = [390, 600, 768, 769, 800, 820, 1280]

test "a review's four figures are in one row, or two rows of two" with scenarios, test_tabs {
  play(() => {
    ann = copy play_first_day()[0]
    wait(15h)
    tab = ann.open_tab("/days/2027-03-01")
    for width in widths {
      tab.resize(width, 800)
      [a, b, c, d] = tab.bounding_boxes(css(".stats > div")) else panic("there aren't four")
      expect a.y == b.y and c.y == d.y
      expect not tab.overflows_horizontally(css("html, .stats > div"))
    }
  })
}

test "a try of 24 notes doesn't make the page scroll sideways" with scenarios, test_tabs {
  play(() => {
    ann = enrolled("Ann")

    // The first has the widest keyboard and the longest bill, and the second the longest staff.
    set_melody(march(1), each("F#3 Bb5 ".repeat(12), fullest_melody))
    enter(ann, List.filled(24, Finger(1)))
    wait(15h)
    tab = open_try(ann)
    for width in widths {
      tab.resize(width, 800)
      expect tab.count(css(".note")) == 24 and tab.count(css(".bill")) == 1
      expect not tab.overflows_horizontally(css("html, .stats > div, .bill"))
    }
  })
}
