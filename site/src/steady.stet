// What keeps the editor's keys and a pupil's hand still, so that they can be tapped again and again
// without aiming afresh. src/taps.tests checks it. A tap could move them in three ways:
//
// 1. Something above them could grow. So the editor's staff stays on one line, and its row of
//    buttons is there even with no note. steady.css gives whatever changes a fixed size.
// 2. The page could scroll to the next note. So a tap only slides the staff sideways, which is
//    SlidingStaff's job, and steady.css fits the note and the hand in a small window together.
// 3. Something below them could go while the page is scrolled to its end, and then everything
//    slides down. ScrollSpacer keeps the page long enough.
import browser
import ../../share/music { Hand, Note }
import ./note_cursor { cursor_in }
import ./staff { GivenFinger, Staff }

// A staff on one line, which slides to the note that's shown. One that `may_wrap` does so where the
// window has room. That's only for notes that can't change, since a new line would move the keys.
pub view SlidingStaff(
  hand: Hand,
  notes: List<Note>,
  cursor: cursor_in,
  may_wrap: Bool = false,
  below: view(Int) = view(at) { <GivenFinger notes={notes} at={at}/> },
  ...Staff,
) {
  var window_width = 0  // It changes when a phone is turned.

  task follow {
    restart on notes, cursor.shown, @window_width

    await next_draw()
    slide_to(cursor.shown)
  }

  <div
    class="scrolls"
    class.may-wrap={may_wrap}
    on.mount={window.on_resize(_ => @window_width = Window.size().0)}
  >
    <Staff hand={hand} notes={notes} cursor={cursor} below={below} class="sliding" .../>
  </div>
}

// The browser may scroll the page as well as the staff, so the page is put back before it's drawn.
fn slide_to(at: Int) {
  note = document.get_element_by_id("note-{at}") else return
  (left, top) = (window.scroll_x, window.scroll_y)
  note.scroll_into_view(block: :nearest, inline: :nearest)
  window.scroll_to(left, top)
}

// An unseen box that keeps the page long enough to reach the foot of the window, as that was at the
// last tap. The editor's warning of a repeat and a try's costs can each go at a tap.
pub view ScrollSpacer() {
  var scrolled = 0.0

  fn watch() {
    document.on_click(_ => @scrolled = window.scroll_y, capture: true)
    window.on_resize(_ => @scrolled = 0.0)
  }

  <div class="scroll-spacer" style.top="{@scrolled}px" on.mount={watch()}></div>
}
