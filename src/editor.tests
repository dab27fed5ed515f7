// The screen on which the teacher enters a melody. taps.tests checks that its keys stay still.
import test_tabs { css }
import server/scenarios
import ../share/music { Note }
import ./account { signed_in }
import ./main { play }
import ./melodies { b_flat_scale, fur_elise }
import ./plain_scoring { melody_of }
import ./planning { march, set_melody }
import ./screens { chips, has_one_break_after, open_muted }

test "the teacher plays a melody in, corrects it, and then removes it" with scenarios, test_tabs {
  play(() => {
    tab = signed_in("teacher").open_tab("/")
    tab.click("Enter a melody")
    tab.type("Title", "Steps")
    for name in ["C4", "F♯4", "G5"] { tab.click("Key {name}") }
    tab.click("Remove last note")
    tab.click("Black keys as flats")
    tab.click("Key A♯4")
    expect tab.value("Notes") == "C4 F#4 Bb4"
    tab.click("Save melody")
    expect tab.has_text(css("form"), "A melody needs 4 to 24 notes, and this has 3.")

    tab.type("Notes", "C4 F#4 Bb4 H4 C5")
    expect tab.texts(css(".note-name")) == ["C4", "F♯4", "B♭4"]
    expect tab.has_text(css("form"), "“H4” isn't a note.")
    tab.type("Notes", "c4, f#4, bb4, c5")
    tab.click("Save melody")
    expect tab.texts(css("h1")) == ["Steps"]
    expect tab.texts(css(".note-name")) == ["C4", "F♯4", "B♭4", "C5"]

    tab.click("Change the melody")
    tab.click("Remove melody")
    tab.click("Remove")
    expect tab.texts(css("h1")) == ["No melody"]
  })
}

test "Remove last note takes one note from a melody that was typed with commas"
    with scenarios, test_tabs {
  play(() => {
    tab = signed_in("teacher").open_tab("/plan/2027-03-02")
    tab.type("Notes", "C4,D4,E4,F4,G4")
    tab.click("Remove last note")
    expect tab.texts(css(".note-name")) == ["C4", "D4", "E4", "F4"]
  })
}

type Separator = Int where 0 <= it <= 5

// A tab comes from pasting a row of a spreadsheet.
const separators: [Str] = [",", " ", ", ", " , ", "  ", "\t"]

test "the editor takes the notes one at a time, whatever is between them" (
  notes: [Note; 4],
  between: [Separator; 4],
) with scenarios, test_tabs {
  set_time_limit(2m)
  play(() => {
    names = melody_of(:right, notes).notes.map(note => note.name())
    typed = List.filled_by(4, at => "{names[at]}{separators[between[at]]}").join("")
    tab = signed_in("teacher").open_tab("/plan/2027-03-02")
    tab.type("Notes", "{typed}F#")
    expect tab.texts(css(".note-name")) == names

    tab.type("Notes", typed)
    for left in reverse 0..4 {
      tab.click("Remove last note")
      expect tab.texts(css(".note-name")) == names[..left]
    }
  })
}

test "the teacher starts from a tune, and is warned if it has been set" with scenarios, test_tabs {
  play(() => {
    set_melody(march(1), "D3 A2 B2 F#2 G2 D2 G2 A2", hand: :left)
    tab = signed_in("teacher").open_tab("/plan/2027-03-05")
    tab.type("Or start from", "Ode to Joy")
    expect not tab.has_text(css("form"), "also set for")
    tab.type("Or start from", "Pachelbel's bass")
    expect tab.has_text(css("form"), "also set for Mar 1, 2027")
    expect tab.has_text(
      css("form"),
      "the fingerings of any that's over will be hidden from everyone",
    )
    tab.click("Save melody")
    expect tab.is_visible("Left hand") and tab.is_visible("Hidden from pupils")
  })
}

// ## Breaks and given fingers

test "Remove last note takes a note, and the break after it" with scenarios, test_tabs {
  play(() => {
    tab = signed_in("teacher").open_tab("/plan/2027-03-02")
    tab.type("Notes", "C4 D4/E4/F4")
    for left in ["C4 D4 / E4 /", "C4 D4 /", "C4"] {
      tab.click("Remove last note")
      expect tab.value("Notes") == left
    }
  })
}

test "the teacher adds and removes both annotations without typing" with scenarios, test_tabs {
  play(() => {
    teacher = signed_in("teacher")
    tab = open_muted(teacher, "/plan/2027-03-02")
    tab.type("Title", "Phrases")
    expect tab.is_disabled("Give finger 1") and tab.is_disabled("Add a break after it")
    for target in [
      "Key C4",
      "Give finger 1",
      "Key D4",
      "Add a break after it",
      "Key F4",
      "Key G4",
    ] {
      tab.click(target)
    }

    expect tab.value("Notes") == "C4-1 D4 / F4 G4" and chips(tab) == "1"
    for (targets, notes) in [
      ("Note 3, F4;Give finger 2;Give finger 3;Add a break after it", "C4-1 D4 / F4-3 / G4"),
      ("Note 2, D4;Remove the break after it", "C4-1 D4 F4-3 / G4"),
      ("Note 1, C4;No given finger", "C4 D4 F4-3 / G4"),
    ] {
      for target in targets.split(';') { tab.click(target) }
      expect tab.value("Notes") == notes
    }

    tab.click("Save melody")
    expect teacher.send(Server.planning.plan(march(2))).tune?.notes == "C4 D4 F4-3 / G4"
    expect has_one_break_after(tab, 3) and tab.texts(css("#note-2 .given")) == ["3"]
  })
}

test "annotating a note keeps what's typed after a mistake" with scenarios, test_tabs {
  play(() => {
    tab = signed_in("teacher").open_tab("/plan/2027-03-02")
    tab.type("Notes", "C4 D4 E4 F4 G4")
    tab.click("Note 5, G4")
    tab.type("Notes", "C4 D4 H4 / F4-2")
    tab.click("Give finger 4")
    expect tab.value("Notes") == "C4 D4-4 H4 / F4-2"
  })
}

test "the buttons go to the last note once one is played in, or the picked one has gone"
    with scenarios, test_tabs {
  play(() => {
    tab = open_muted(signed_in("teacher"), "/plan/2027-03-01")
    tab.type("Notes", "C4 D4 E4 F4")
    for target in ["Note 2, D4", "Key G4", "Give finger 5"] { tab.click(target) }
    expect tab.value("Notes") == "C4 D4 E4 F4 G4-5"
    for target in ["Note 5, G4", "Remove last note", "Give finger 4"] { tab.click(target) }
    expect tab.value("Notes") == "C4 D4 E4 F4-4"

    tab.type("Notes", "C4 D4 H4 F4")
    tab.click("Remove last note")
    expect tab.value("Notes") == "C4 D4 H4" and tab.texts(css(".note-name")) == ["C4", "D4"]
  })
}

test "two of the well-known tunes come with their annotations" with scenarios, test_tabs {
  play(() => {
    tab = signed_in("teacher").open_tab("/plan/2027-03-02")
    tab.type("Or start from", "Für Elise")
    expect tab.value("Notes") == fur_elise
    expect tab.is_visible("17 of 24 notes")
    tab.type("Or start from", "B flat major scale")
    expect tab.value("Notes") == b_flat_scale and tab.value("Hand") == "left"
  })
}
