// Where things are in the window. A scene that uses these runs in Chromium, which has layout.
import test_tabs { BoundingBox, BrowserTab, css }

pub fn right_of(box: BoundingBox) -> F64 { box.x + box.width }

pub fn is_inside(box: BoundingBox, frame: BoundingBox) -> Bool {
  frame.x <= box.x
    and right_of(box) <= right_of(frame)
    and frame.y <= box.y
    and box.y + box.height <= frame.y + frame.height
}

pub fn staff_frame() -> Text { css(".scrolls:has(.staff)") }

// Scrolls the page until the target's top is this far down the window, or as near as it goes.
pub fn scroll_until(tab: BrowserTab, target: Str, top: F64) {
  tab.scroll_by(css(".shell > header"), 0.0, tab.bounding_box(target).y - top)
}

// The part of the window that no bar covers.
pub fn between_bars(tab: BrowserTab, width: Int, height: Int) -> BoundingBox {
  (bar, links) = (tab.bounding_box(css(".shell > header")), tab.bounding_box(css("nav")))
  top = bar.y + bar.height
  bottom = if links.y > top { links.y } else { F64(height) }
  BoundingBox { x: 0.0, y: top, width: F64(width), height: bottom - top }
}

// All five fingers and the lit note can be seen at once.
pub fn check_in_sight(tab: BrowserTab, clear: BoundingBox) {
  fingers = tab.bounding_boxes(css(".finger"))
  note = tab.bounding_boxes(css(".note[aria-current] :is(ellipse, .note-name)"))
  frame = tab.bounding_box(staff_frame())
  expect fingers.size == 5 and fingers.all(box => is_inside(box, clear))
  expect note.size == 2 and note.all(box => is_inside(box, clear) and is_inside(box, frame))
  expect not tab.overflows_horizontally(css("html"))
}
