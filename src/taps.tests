// A key or a finger that's tapped has to stay where it is. These scenes run in Chromium.
import test_tabs { BoundingBox, BrowserTab, css }
import server/scenarios { wait }
import ../share/music
import ./account { signed_in }
import ./boxes { between_bars, check_in_sight, is_inside, scroll_until, staff_frame }
import ./main { play }
import ./melodies { c_major_scale, longest_melody }
import ./people { enrolled }
import ./planning { march, set_melody }
import ./screens { chips, type_keys }

// Taps a spot of the window, whatever is there by now. It's low in the box, below any black key.
fn tap_at(tab: BrowserTab, box: BoundingBox) {
  page = tab.bounding_box(css("html"))
  tab.point_at(css("html"), box.x + box.width / 2.0 - page.x, box.y + box.height * 0.75 - page.y)
  tab.pointer_down()
  tab.pointer_up()
}

// ## The editor

test "a melody can be played in without aiming afresh" with scenarios, test_tabs {
  (width, height) = each((390, 844), (820, 1100), (1280, 1000))
  play(() => {
    tab = signed_in("teacher").open_tab("/plan/2027-03-01")
    tab.resize(width, height)
    scroll_until(tab, css(".keyboard"), F64(height) * 0.6)
    melody = "E4 E4 F4 G4 G4 F4 E4 D4 ".repeat(3).trim()
    names = music.split_notes(melody)
    for spot in names.map(name => tab.bounding_box("Key {name}")) { tap_at(tab, spot) }
    expect tab.value("Notes") == melody and tab.texts(css(".note-name")) == names
    expect tab.count(css(".finger-chip, .break")) == 0
    expect is_inside(tab.bounding_box(css("#note-23 .note-name")), tab.bounding_box(staff_frame()))
  })
}

const editor_controls: [Str] = [
  "Key C4",
  "Key F♯4",
  "Key B5",
  "Give finger 2",
  "No given finger",
  "Add a break after it",
  "Remove the break after it",
  "Remove last note",
]

// Unlike a click, this doesn't scroll to the control first, so any move is the page's doing.
fn press_without_scrolling(tab: BrowserTab, target: Str, watched: Str) {
  if not tab.is_visible(target) or tab.is_disabled(target) { return }
  before = tab.bounding_boxes(css(watched))
  tab.fire_event(target, "click")
  expect tab.bounding_boxes(css(watched)) == before
}

const keys_and_fingers = ".keyboard, .segmented button"

test "the keys stay put when a warning goes from the end of the page" with scenarios, test_tabs {
  play(() => {
    for day in [1, 2] { set_melody(march(day)) }
    tab = signed_in("teacher").open_tab("/plan/2027-03-02")
    tab.resize(390, 844)
    scroll_until(tab, css(".keyboard"), 0.0)
    expect tab.count(css(".alert")) == 1
    press_without_scrolling(tab, "Key C4", keys_and_fingers)
    expect tab.count(css(".alert")) == 0
  })
}

type Width = Int where 320 <= it <= 1400
type Top = Int where 60 <= it <= 700
type NoteCount = Int where 4 <= it <= 23
type Control = Int where 0 <= it < editor_controls.size

// The melody starts as a repeat, so that its warning comes and goes below the keys.
test "no press in the editor moves the keys or the fingers" (
  width: Width,
  top: Top,
  count: NoteCount,
  presses: [Control; 10],
) with scenarios, test_tabs {
  set_time_limit(2m)
  play(() => {
    for day in [1, 2] { set_melody(march(day), "G4 ".repeat(count)) }
    tab = signed_in("teacher").open_tab("/plan/2027-03-02")
    tab.resize(width, 800)
    scroll_until(tab, css(".keyboard"), F64(top))
    for control in presses {
      press_without_scrolling(tab, editor_controls[control], keys_and_fingers)
    }
  })
}

// A line that wraps moves the keys only within a narrow band of widths, which a draw would miss.
test "at every width, the keys and fingers stay put whatever the notes are"
    with scenarios, test_tabs {
  set_time_limit(2m)
  play(() => {
    tab = signed_in("teacher").open_tab("/plan/2027-03-01")
    var layouts = List<List<BoundingBox>>()
    for notes in ["", "C4", "F#4-1 / ".repeat(24)] {
      tab.type("Notes", notes)
      var boxes = List<BoundingBox>()
      for width in 320..=1400 by 20 {
        tab.resize(width, 2400)
        boxes.extend(tab.bounding_boxes(css(keys_and_fingers)))
      }

      layouts.push(boxes)
    }

    for layout in layouts {
      for i, box in layout { expect box == layouts[0][i] }
    }
  })
}

// ## The puzzle and a try

fn open_chooser(notes: Str, is_try: Bool) -> BrowserTab {
  ann = enrolled("Ann")
  set_melody(march(1), notes)
  if is_try { wait(24h) }
  ann.open_tab(if is_try { "/days/2027-03-01?trying=true" } else { "/" })
}

const sizes = [(667, 375), (844, 390), (900, 600), (768, 650), (390, 844), (1280, 800)]

test "after one scroll, a pupil sees each note and taps its finger without aiming afresh"
    with scenarios, test_tabs {
  set_time_limit(2m)
  (width, height) = sizes[each(0..sizes.size)]
  is_try = each(false, true)
  play(() => {
    tab = open_chooser("{c_major_scale} ".repeat(3), is_try)
    tab.resize(width, height)
    clear = between_bars(tab, width, height)
    scroll_until(tab, staff_frame(), clear.y + 4.0)
    spots = tab.bounding_boxes(css(".finger"))
    for _ in 0..3 {
      for finger in [1, 2, 3, 1, 2, 3, 4, 5] {
        check_in_sight(tab, clear)
        tap_at(tab, spots[finger - 1])
      }
    }

    expect chips(tab) == "12312345".repeat(3)
  })
}

test "at any size and scroll position, no tap moves the hand" with scenarios, test_tabs {
  set_time_limit(2m)
  (width, is_try) = (each(320, 568, 667, 844, 1280), each(false, true))
  play(() => {
    tab = open_chooser(longest_melody, is_try)

    // With every finger chosen, rubbing out takes a try's costs off the page.
    for _ in 0..24 { tab.fire_event("Finger 1", "click") }
    for height in [320, 600, 844, 1400] {
      tab.resize(width, height)
      for top in [-40, height / 2, height - 100] {
        tab.fire_event(css("#note-11"), "click")
        scroll_until(tab, css(".hand"), F64(top))
        for target in ["Rub out", "Finger 2", "Finger 5", "Key C4"] {
          press_without_scrolling(tab, target, ".finger, .keyboard")
        }
      }
    }
  })
}

test "the hand stays put when a try's costs go at a typed key" with scenarios, test_tabs {
  play(() => {
    tab = open_chooser(c_major_scale, true)
    type_keys(tab, "1 ".repeat(8))
    scroll_until(tab, staff_frame(), 60.0)
    before = tab.bounding_boxes(css(".finger"))
    expect tab.count(css(".bill")) == 1
    tab.press("backspace")
    expect tab.count(css(".bill")) == 0 and tab.bounding_boxes(css(".finger")) == before
  })
}

test "each note of the longest staff can be seen with the hand" with scenarios, test_tabs {
  set_time_limit(2m)
  (width, height) = sizes[each(0..sizes.size)]
  play(() => {
    tab = open_chooser(longest_melody, false)
    tab.resize(width, height)
    clear = between_bars(tab, width, height)
    scroll_until(tab, staff_frame(), clear.y + 4.0)
    for _ in 0..24 {
      check_in_sight(tab, clear)
      press_without_scrolling(tab, "Finger 1", ".finger")
    }

    // The note stays in sight when the device is turned.
    tab.resize(height, width)
    expect is_inside(tab.bounding_box(css("#note-23 .note-name")), tab.bounding_box(staff_frame()))
  })
}

test "typing and a try's costs each bring their note into sight" with scenarios, test_tabs {
  play(() => {
    tab = open_chooser(longest_melody, true)
    type_keys(tab, "1 ".repeat(24))
    (width, height) = each((667, 375), (844, 390))
    tab.resize(width, height)
    clear = between_bars(tab, width, height)
    scroll_until(tab, css(".bill"), 100.0)
    tab.press("right")  // The last note is high, where the top bar could cover it.
    check_in_sight(tab, clear)

    scroll_until(tab, css(".bill"), 100.0)
    tab.click(css(".bill li:first-child button"))
    check_in_sight(tab, clear)
  })
}
