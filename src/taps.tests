// A key or a finger that's tapped has to stay where it is. These scenes run in Chromium.
import test_tabs { BoundingBox, BrowserTab, css }
import server/scenarios
import ../share/music
import ./account { signed_in }
import ./main { play }

// Taps a spot of the window, whatever is there by now. It's low in the box, below any black key.
fn tap_at(tab: BrowserTab, box: BoundingBox) {
  page = tab.bounding_box(css("html"))
  tab.point_at(css("html"), box.x + box.width / 2.0 - page.x, box.y + box.height * 0.75 - page.y)
  tab.pointer_down()
  tab.pointer_up()
}

// Scrolls the page until the target's top is this far down the window, or as near as it goes.
fn scroll_until(tab: BrowserTab, target: Str, top: F64) {
  tab.scroll_by(css(".shell > header"), 0.0, tab.bounding_box(target).y - top)
}

// ## The editor

test "a melody can be played in without aiming afresh" with scenarios, test_tabs {
  (width, height) = each((390, 844), (820, 1100), (1280, 1000))
  play(() => {
    tab = signed_in("teacher").open_tab("/plan/2027-03-01")
    tab.resize(width, height)
    scroll_until(tab, css(".keyboard"), F64(height) * 0.6)
    melody = "E4 E4 F4 G4 G4 F4 E4 D4 ".repeat(3).trim()
    names = music.split_notes(melody)
    for spot in names.map(name => tab.bounding_box("Key {name}")) { tap_at(tab, spot) }
    expect tab.value("Notes") == melody and tab.texts(css(".note-name")) == names
    expect tab.count(css(".finger-chip, .break")) == 0
  })
}
