// Listen shows each note as it sounds, and leaves the chosen note alone.
import test_tabs { BrowserTab, css }
import server/scenarios { TestClient, wait }
import ./account { signed_in }
import ./boxes { between_bars, check_in_sight, scroll_until }
import ./entries { enter }
import ./main { play }
import ./melodies { c_major_scale, longest_melody }
import ./people { enrolled }
import ./planning { march, set_melody }
import ./screens { chips, choose, lit_note, open_muted, type_keys }

const beat = 450ms

// Leaves it playing, halfway through the note with this number.
fn listen_until(tab: BrowserTab, number: Int) {
  tab.click("Listen")
  wait(beat * number - 225ms)
}

fn listen_to_the_end(tab: BrowserTab) {
  tab.click("Listen")
  wait(10s)
}

test "Listen steps through the melody until it's stopped" with scenarios, test_tabs {
  play(() => {
    ann = enrolled("ann")
    set_melody(march(1))
    tab = ann.open_tab("/")
    tab.click("Listen")
    wait(1s)
    expect lit_note(tab) == "G4"
    tab.click("Stop")
    for _ in 0..10 {
      expect lit_note(tab) == "C4"
      wait(400ms)
    }
  })
}

test "Listen pauses at a break" with scenarios, test_tabs {
  play(() => {
    ann = enrolled("Ann")
    set_melody(march(1), "C4 D4 / F4 G4")
    tab = open_muted(ann, "/")
    tab.click("Listen")
    wait(200ms)
    for name in ["C4", "D4", "D4", "F4", "G4"] {
      expect lit_note(tab) == name
      wait(450ms)
    }
  })
}

test "a pupil who listens first starts from the first note" with scenarios, test_tabs {
  play(() => {
    set_melody(march(1), c_major_scale)
    tab = open_muted(enrolled("Ann"), "/")
    listen_to_the_end(tab)
    choose(tab, [1, 2, 3, 1, 2, 3, 4, 5])
    expect chips(tab) == "12312345" and tab.is_visible("Ready to hand in.")
  })
}

test "a pupil keeps their note if they stop Listen, or choose while it plays"
    with scenarios, test_tabs {
  play(() => {
    set_melody(march(1), c_major_scale)
    tab = open_muted(enrolled("Bo"), "/")
    choose(tab, [1, 2, 3])
    listen_until(tab, 6)
    expect lit_note(tab) == "A4"
    tab.click("Stop")
    choose(tab, [1])
    expect chips(tab) == "1231____"

    listen_until(tab, 2)
    expect lit_note(tab) == "D4"
    choose(tab, [2])
    expect tab.is_visible("Listen")
      and chips(tab) == "12312___"
      and tab.is_visible("3 notes to go.")
  })
}

test "a try keeps its chosen note through Listen" with scenarios, test_tabs {
  play(() => {
    ann = enrolled("Ann")
    set_melody(march(1), c_major_scale)
    enter(ann, [1, 2, 3, 4, 5, 5, 5, 5])
    wait(24h)
    tab = open_muted(ann, "/days/2027-03-01?trying=true")
    tab.click("Note 6, A4")
    listen_to_the_end(tab)
    choose(tab, [1, 2, 3])
    expect chips(tab) == "12345123" and tab.texts(css(".total .cost")) == ["5"]
  })
}

test "after Listen, the editor annotates the last note or the one that was picked"
    with scenarios, test_tabs {
  play(() => {
    tab = open_muted(signed_in("teacher"), "/plan/2027-03-01")
    tab.type("Notes", "C4 D4 E4 F4")
    listen_to_the_end(tab)
    tab.type("Notes", "C4 D4 E4 F4 G4 A4")
    tab.click("Give finger 3")
    expect tab.value("Notes") == "C4 D4 E4 F4 G4 A4-3"

    tab.click("Note 2, D4")
    listen_to_the_end(tab)
    tab.click("Give finger 2")
    expect tab.value("Notes") == "C4 D4-2 E4 F4 G4 A4-3"
  })
}

test "typing other notes stops Listen" with scenarios, test_tabs {
  play(() => {
    tab = open_muted(signed_in("teacher"), "/plan/2027-03-01")
    tab.type("Notes", c_major_scale)
    listen_until(tab, 6)
    tab.type("Or start from", "Pachelbel's bass")
    expect tab.is_visible("Listen")
    listen_until(tab, 6)
    tab.type("Notes", "C3 D3")
    expect tab.is_visible("Listen") and lit_note(tab) == "D3"
  })
}

test "Listen plays on when a classmate hands in" with scenarios, test_tabs {
  play(() => {
    (ann, bo) = (enrolled("Ann"), enrolled("Bo"))
    set_melody(march(1), c_major_scale)
    tab = open_muted(ann, "/")
    listen_until(tab, 1)
    enter(bo, [1, 2, 3, 1, 2, 3, 4, 5])
    wait(2s)
    expect tab.is_visible("1 pupil has handed in so far.") and tab.is_visible("Stop")
  })
}

test "Listen brings its note into sight" with scenarios, test_tabs {
  play(() => {
    ann = enrolled("Ann")
    set_melody(march(1), longest_melody)
    wait(24h)
    tab = ann.open_tab("/days/2027-03-01?trying=true")
    type_keys(tab, "1 ".repeat(24))
    (width, height) = each((667, 375), (844, 390))
    tab.resize(width, height)
    clear = between_bars(tab, width, height)
    scroll_until(tab, css(".bill"), 100.0)
    tab.fire_event("Listen", "click")  // A click would scroll to the button first.
    wait(9s)
    check_in_sight(tab, clear)
  })
}

// ## Every screen

// The controls are those that choose a note, a finger or a break, or rub out. Each is a label, a
// key or a selector.
table Screen | address: Str                   | controls: Str {
  puzzle     | "/days/2027-03-03"             | "Finger 1;2;Rub out;backspace;left;right;#note-2;#note-5"
  a_try      | "/days/2027-03-01?trying=true" | "Finger 1;2;Rub out;left;#note-3;.bill li:first-child button"
  review     | "/days/2027-03-01"             | "#note-0;#note-4;.bill.played li:first-child button"
  hidden_day | "/days/2027-03-02"             | "#note-0;#note-4"
  preview    | "/days/2027-03-03"             | "#note-0;#note-4"
  editor     | "/plan/2027-03-04"             | "Key G4;Give finger 2;No given finger;.segmented + button;Remove last note;#note-1"
}

// Returns who can see this screen. The third day is open, and hides the second's fingerings.
fn set_up(screen: Screen) -> TestClient {
  ann = enrolled("Ann")
  set_melody(march(1), "C4 D4 E4 F4 G4 A4 B4")
  for day in 2..=4 { set_melody(march(day), "C4 D4 E4-3 F4 G4 A4-5") }
  enter(ann, [1, 2, 3, 4, 5, 5, 5])
  wait(48h)
  if screen is :preview | :editor { signed_in("teacher") } else { ann }
}

// Returns false if the control isn't there just now.
fn use(tab: BrowserTab, control: Str) -> Bool {
  if control is "2" | "backspace" | "left" | "right" {
    tab.press_in(css(".staff"), control)
    return true
  }

  target: Text = if control[0] is '#' | '.' { css(control) } else { control }
  if not tab.is_visible(target) { return false }
  tab.click(target)
  true
}

fn all_that_shows(tab: BrowserTab, screen: Screen) -> List<Text> {
  notes: Text = if screen is :editor { tab.value("Notes") } else { "" }
  [lit_note(tab), notes] + tab.texts(css("main, .key.current, .key.previous"))
}

type Listening = to_the_end | stopped | interrupted
type NoteNumber = Int where 1 <= it <= 2
type Choice = Int where 0 <= it < 24

data Step { listening: Listening, number: NoteNumber, choice: Choice }

// One tab listens before each step, and the other never does.
fn check_against_silence(screen: Screen, steps: [Step]) {
  person = set_up(screen)
  (tab, silent) = (open_muted(person, screen.address), open_muted(person, screen.address))
  controls = screen.controls.split(';').list()
  for Step { listening, number, choice } in steps {
    listen_until(tab, number)
    expect lit_note(tab) == tab.texts(css(".note-name"))[number - 1]
    match listening {
      :to_the_end => wait(10s)
      :stopped => tab.click("Stop")
      :interrupted => {}
    }

    control = controls[choice % controls.size]
    if not use(silent, control) { return }
    expect use(tab, control)
    expect all_that_shows(tab, screen) == all_that_shows(silent, screen)
  }
}

// These give fingers and breaks. A day's results need Chromium, which is too slow to draw steps
// for.
type EditingScreen = Screen where it is :puzzle | :a_try | :editor

test "listening makes no difference to what any step does" (screen: EditingScreen, steps: [Step; 5])
    with scenarios, test_tabs {
  set_time_limit(2m)
  play(() => check_against_silence(screen, steps))
}

test "on every screen, each control stops Listen" with scenarios, test_tabs {
  screen = Screen.all[each(0..Screen.all.size)]
  count = screen.controls.split(';').list().size

  // They go from last to first. The last is used twice, to choose what's already chosen.
  steps = List.filled_by(count + 1, i => {
    Step { listening: :interrupted, number: 2, choice: Choice(count - max(i, 1)) }
  })

  play(() => check_against_silence(screen, steps))
}

test "on every screen, the chosen note comes back when Listen ends or is stopped"
    with scenarios, test_tabs {
  screen = Screen.all[each(0..Screen.all.size)]
  play(() => {
    tab = open_muted(set_up(screen), screen.address)
    before = all_that_shows(tab, screen)
    listen_to_the_end(tab)
    expect all_that_shows(tab, screen) == before
    listen_until(tab, 2)
    tab.click("Stop")
    expect all_that_shows(tab, screen) == before
  })
}
