fn pitches(text: Str) -> List<Int> { read_notes(:right, text).map(note => note.pitch()) }

test "notes can be typed in either case, with any kind of sharp or flat" {
  expect pitches("C4 c#4, Bb4  b4\nbb3 F♯5 E♭4") == [60, 61, 70, 71, 58, 78, 63]
}

test "a key's color goes by its pitch, and not by its spelling" {
  notes = read_notes(:right, "C4 C#4 D4 Eb4 E4 F4 F#4 G4 Ab4 A4 Bb4 B4 E#4 Cb5")
  black = notes.filter(note => note.is_black()).map(note => note.name())
  expect black == ["C♯4", "E♭4", "F♯4", "A♭4", "B♭4"]
  expect pitches("E#4 Cb5 B#4") == pitches("F4 B4 C5")
}

test "a black key can be spelled with a flat" {
  flats = read_notes(:right, "C#4 A#4 D4 Eb4 B#4").map(note => note.with_flat())
  expect write_notes(flats) == "Db4 Bb4 D4 Eb4 B#4"
}

test "a word that isn't a note is refused" {
  expect Note.parse(each("", "C", "H4", "C##4", "C9", "C-1", "4C", "é4", "C4x")) is none
  expect Melody.read(:right, "C4 D4 H4 F4") fails e and e.reason.starts_with("“H4” isn't a note.")
}

test "each hand has its own range" {
  expect Melody.read(:right, "F3 C6 C4 C4").notes.size == 4
  expect Melody.read(:left, "C2 G4 C4 C4").notes.size == 4
  expect read_notes(:right, each("E3", "C#6")) fails _
  expect read_notes(:left, "Ab4") fails e
    and e.reason == "A♭4 is outside the left hand's keys, C2 to G4."
}

test "a melody has 4 to 24 notes" {
  expect Melody.read(:right, "C4 ".repeat(24)).notes.size == 24
  expect Melody.read(:right, "C4 ".repeat(each(0, 3, 25))) fails e
    and e.reason.starts_with("A melody needs 4 to 24 notes")
}

test "a break can be typed with or without spaces, and isn't a note" {
  melody =
    Melody.read(:right, each("C4 D4 / E4 F4", "C4 D4/E4 F4", "C4,D4,/,E4,F4", "C4 D4/ E4 F4"))
  expect melody.notes.map(note => note.has_break_after) == [false, true, false, false]
  expect write_notes(melody.notes) == "C4 D4 / E4 F4"
}

test "a break has to be between two notes" {
  (text, reason) = each(
    ("/ C4 D4 E4 F4", "A melody can't begin with a break."),
    ("C4 D4 E4 F4 /", "A melody can't end with a break."),
    ("C4 D4 / / E4 F4", "Two breaks need a note between them."),
    ("C4 D4//E4 F4", "Two breaks need a note between them."),
    ("C4 / D4 / E4", "A melody needs 4 to 24 notes, and this has 3."),
  )

  expect Melody.read(:right, text) fails e and e.reason == reason
}

test "a finger is given after a dash" {
  melody = Melody.read(:left, "Bb2-3 C3 d3-1/E♭3-5")
  expect melody.notes.map(note => note.given) == [some(3), none, some(1), some(5)]
  expect write_notes(melody.notes) == "Bb2-3 C3 D3-1 / Eb3-5"
}

test "a given finger is from 1 to 5, and some note has to be left without one" {
  word = each("C4-0", "C4-6", "C4-", "C4--1", "C4-+1", "C4-1-2", "C4-12", "C4-99999999999999999999")
  expect Melody.read(:right, "{word} D4 E4 F4") fails e
    and e.reason == "“{word}” needs a finger from 1 to 5 after its dash."
  expect Melody.read(:right, "C4 -1 D4 E4 F4") fails e
    and e.reason.starts_with("“-1” isn't a note.")
  expect Melody.read(:right, "C4-1 D4-2 E4-3 F4-4") fails e
    and e.reason.starts_with("Leave at least one note")
}

test "what's written can be read back" (hand: Hand, notes: List<Note>) {
  playable = notes.filter(note => hand.can_play(note))
  expect read_notes(hand, write_notes(playable)) == playable
}
