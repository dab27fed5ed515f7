// A melody's annotations, which are its breaks and given fingers, from saving them to the review.
import test_tabs { BrowserTab, css }
import server/scenarios { wait }
import ../share/music { Hand, Note }
import ../share/reach { Finger }
import ./account { signed_in }
import ./days
import ./entries { enter, entry_of }
import ./main { play }
import ./melodies { b_flat_scale, fullest_melody }
import ./people { enrolled }
import ./plain_scoring { melody_of }
import ./planning { march, set_melody }
import ./results { outcome_on, own_review, stars_on }
import ./screens { chips, has_one_break_after, lit_note, open_muted, type_keys }

// ## Breaks

test "every staff shows a break, which takes no finger" with scenarios, test_tabs {
  play(() => {
    (ann, teacher) = (enrolled("Ann"), signed_in("teacher"))
    for day in [1, 3] { set_melody(march(day), "C4 D4 / F4 G4") }
    (tab, office) = (ann.open_tab("/days/2027-03-01"), teacher.open_tab("/plan/2027-03-01"))
    expect has_one_break_after(office, 2) and office.is_visible("4 of 24 notes")
    office.visit("/")
    expect has_one_break_after(office, 2) and has_one_break_after(tab, 2)
    expect tab.is_visible("4 notes to go.")
    enter(ann, [1, 2, 2, 3])
    office.close()
    tab.close()

    // The review, and then the melody alone while it's open again.
    for chip_count in [8, 0] {
      wait(24h)
      later = ann.open_tab("/days/2027-03-01")
      expect has_one_break_after(later, 2) and later.count(css(".finger-chip")) == chip_count
      later.close()
    }
  })
}

// ## Given fingers

test "an entry and the easiest fingering both keep the given fingers" with scenarios {
  play(() => {
    (ann, bo) = (enrolled("Ann"), enrolled("Bo"))
    set_melody(march(1), b_flat_scale, hand: :left)
    enter(ann, [3, 2, 1, 4, 3, 2, 1, 3])
    expect enter(ann, [5, 4, 3, 2, 1, 4, 3, 2]) fails e
      and e.message == "Note 1, B♭2, has to keep the finger that it's given."
    expect enter(ann, [3, 2, 1, 3, 2, 1, 3, 2]) fails e and e.message.starts_with("Note 4, E♭3,")
    expect entry_of(ann) == [3, 2, 1, 4, 3, 2, 1, 3]

    wait(15h)
    (own, missed) = (own_review(ann), own_review(bo))
    expect own.played?.charges.map(it => (Int(it.at), it.reason))
      == [(3, :crossing), (7, :crossing)]
    expect own.played?.total == 4 and own.best.total == 4 and stars_on(ann) == [10]
    expect missed.played is none and missed.best.total == 4
    expect missed.best.fingers is [3, _, _, 4, ..]
  })
}

test "a stretch between given fingers is charged, but costs no stars" with scenarios {
  play(() => {
    pupils = [enrolled("Ann", :small), enrolled("Bo", :medium), enrolled("Cy", :large)]
    set_melody(march(1), "C4-1 G4-2 A4 B4")
    for pupil in pupils { enter(pupil, [1, 2, 3, 4]) }
    wait(15h)
    board = outcome_on(pupils[0], 1).board
    expect board.map(it => (it.place, it.total, it.best_total, it.stars))
      == [(1, 6, 6, 10), (1, 2, 2, 10), (1, 0, 0, 10)]
  })
}

// Sets the puzzle, and has Ann ready to type its fingers.
fn start_typing(notes: Str, hand: Hand = :right) -> BrowserTab {
  set_melody(march(1), notes, hand: hand)
  tab = open_muted(enrolled("Ann"), "/days/2027-03-01")
  tab.focus(css(".staff"))
  tab
}

test "a pupil finds given fingers filled in, and sees which they were in the review"
    with scenarios, test_tabs {
  play(() => {
    tab = start_typing(b_flat_scale, hand: :left)
    expect chips(tab) == "3__4____" and tab.is_visible("6 notes to go.")
    expect lit_note(tab) == "C3"
    type_keys(tab, "2 1 3 2 1 3")
    expect tab.texts(css(".finger-chip.given")) == ["3", "4"] and tab.count(css(".chosen")) == 6
    tab.click("Hand in")
    expect entry_of(signed_in("Ann")) == [3, 2, 1, 4, 3, 2, 1, 3]
    tab.close()
    office = signed_in("teacher").open_tab("/")
    expect office.texts(css("#note-0 .given, #note-3 .given")) == ["3", "4"]
      and chips(office) == "34"
    office.close()

    wait(15h)
    review = signed_in("Ann").open_tab("/days/2027-03-01")
    expect review.texts(css(".played.given")) == ["3", "4"]
      and review.count(css(".played.chosen")) == 6
    expect review.texts(css(".easiest.given")) == ["3", "4"] and review.is_visible("A given finger")
    expect review.texts(css(".played.given.awkward")) == ["4"]
  })
}

test "choosing and rubbing out pass over given fingers, from whichever note"
    with scenarios, test_tabs {
  play(() => {
    tab = start_typing("C4-1 D4 E4-3 F4-4 G4 A4-5")
    for (presses, shown) in [
      ("backspace", "1_34_5"),
      ("2 1", "123415"),
      ("2", "123425"),  // The last note to choose stays picked.
      ("backspace", "1234_5"),
      ("backspace backspace", "1_34_5"),
      ("left backspace 5", "1534_5"),  // The first note has none before it.
      ("left left 1", "153415"),
      ("right 2", "153415"),  // The last has none after it.
      ("backspace", "1534_5"),
      ("left backspace", "1_34_5"),
    ] {
      type_keys(tab, presses)
      expect chips(tab) == shown
    }
  })
}

type Key = Int where 0 <= it <= 5

const keys: [Str] = ["2", "5", "left", "right", "backspace", "backspace"]

test "no run of keys changes a given finger" (notes: [Note; 5], presses: [Key; 12])
    with scenarios, test_tabs {
  set_time_limit(2m)
  play(() => {
    melody = melody_of(:right, notes, is_annotated: true)
    tab = start_typing(music.write_notes(melody.notes))
    given = melody.notes.filter_map(note => note.given).map(finger => "{finger}")
    for key in presses {
      tab.press(keys[key])
      expect tab.texts(css(".finger-chip.given")) == given
    }
  })
}

// ## Saving them

test "a melody whose annotations are wrong is refused with a reason, and nothing is saved"
    with scenarios {
  play(() => {
    for (notes, reason) in [
      ("/ C4 D4 E4 F4", "can't begin with a break"),
      ("C4 D4 E4 F4 /", "can't end with a break"),
      ("C4 D4 / / E4 F4", "Two breaks"),
      ("C4 / D4 / E4", "this has 3"),
      ("C4-0 D4 E4 F4", "a finger from 1 to 5"),
      ("C4-6 D4 E4 F4", "a finger from 1 to 5"),
      ("C4- D4 E4 F4", "a finger from 1 to 5"),
      ("C4-1 D4-2 E4-3 F4-4", "Leave at least one note"),
    ] {
      expect set_melody(march(1), notes) fails e
        and e.kind is :invalid
        and e.message.contains(reason)
      expect signed_in("teacher").send(Server.planning.plan(march(1))).tune is none
    }
  })
}

test "a melody can have every annotation that fits, and they're fixed by the first entry"
    with scenarios {
  play(() => {
    (ann, teacher) = (enrolled("Ann"), signed_in("teacher"))
    set_melody(march(1), fullest_melody)
    expect teacher.send(Server.planning.plan(march(1))).tune?.notes == fullest_melody
    enter(ann, List.filled(24, Finger(1)))
    set_melody(march(2), "C4-1 D4 E4 F4")
    expect ann.send(Server.days.show(march(2))).puzzle is none

    wait(24h)
    expect own_review(ann).played?.total == 23 * 3 and stars_on(ann) == [10]
    enter(ann, [1, 2, 3, 4])
    for notes in ["C4-1 D4 / E4 F4", "C4-2 D4 E4 F4", "C4 D4 E4 F4"] {
      expect set_melody(march(2), notes) fails e and e.message.contains("has handed in")
    }
  })
}
