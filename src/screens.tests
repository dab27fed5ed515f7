// What scenes do to a screen that shows a melody, and how they read it back.
import test_tabs { BrowserTab, css }
import server/scenarios { TestClient }

// Sound needs a real browser, which is slower than the simulated one.
pub fn open_muted(person: TestClient, address: Str) -> BrowserTab {
  tab = person.open_tab(address)
  tab.click("Mute")
  tab
}

// The pupil's try of the first of March, from their review.
pub fn open_try(pupil: TestClient) -> BrowserTab {
  tab = open_muted(pupil, "/days/2027-03-01")
  tab.click("Try another fingering")
  tab
}

pub fn choose(tab: BrowserTab, fingers: [Int]) {
  for finger in fingers { tab.click("Finger {finger}") }
}

pub fn type_keys(tab: BrowserTab, keys: Str) {
  for key in keys.words() { tab.press(key) }
}

// The fingers under the staff, as in "12_4", where the third note has none.
pub fn chips(tab: BrowserTab) -> Text {
  tab.texts(css(".finger-chip")).map(it => if it.is_empty() { "_" } else { it }).join("")
}

// The name of the note that's lit on the staff, or "" if none is.
pub fn lit_note(tab: BrowserTab) -> Text {
  tab.texts(css(".note[aria-current] .note-name")).join(" ")
}

pub fn has_one_break_after(tab: BrowserTab, number: Int) -> Bool {
  tab.count(css(".break")) == 1 and tab.count(css("#note-{number - 1} + .break")) == 1
}

pub fn status(tab: BrowserTab) -> Text { tab.texts(css(".toolbar [role=status]")).join("") }

pub fn says_handed_in(tab: BrowserTab) -> Bool { status(tab).starts_with("Handed in.") }
