// How the page puts things into words.
import ../../share/music { Note }

// By how many half steps they have.
const intervals: [Str] = [
  "Unison", "Minor 2nd", "Major 2nd", "Minor 3rd", "Major 3rd", "4th", "Tritone", "5th",
  "Minor 6th", "Major 6th", "Minor 7th", "Major 7th", "Octave", "Minor 9th", "Major 9th",
  "Minor 10th", "Major 10th",
]

const keys_from_c: [Str] = ["C", "D♭", "D", "E♭", "E", "F", "F♯", "G", "A♭", "A", "B♭", "B"]

pub fn interval(steps: Int) -> Text { intervals[steps] }

pub fn half_steps(steps: Int) -> Text { steps.with_noun("half step", "half steps") }

pub fn over(over_best: Int) -> Text {
  if over_best == 0 { "Perfect" } else { "+{over_best}" }
}

// A distance as it can be tried at the piano.
pub fn keys_apart(steps: Int) -> Text {
  "C to {if steps >= 12 { "high " } else { "" }}{keys_from_c[steps % 12]}"
}

// How the melody gets to the note at `at`.
pub fn move_to(notes: [Note], at: Int) -> Text {
  note = notes[at]
  previous = notes.get(at - 1) else return "Starts on {note.name()}"
  if previous.has_break_after { return "After a break, starts on {note.name()}" }
  rise = note.pitch() - previous.pitch()
  if rise == 0 { return "{note.name()} again" }
  "{previous.name()} to {note.name()}, {if rise > 0 { "up" } else { "down" }} {half_steps(rise.abs())}"
}

test "a move has a direction and a distance" {
  notes = music.read_notes(:right, "C4 G4 F#4 F#4")
  expect [0, 1, 2, 3].map(at => move_to(notes, at))
    == ["Starts on C4", "C4 to G4, up 7 half steps", "G4 to F♯4, down 1 half step", "F♯4 again"]
}

expect move_to(music.read_notes(:right, "C4 / G4"), 1) == "After a break, starts on G4"
expect [7, 12, 16].map(keys_apart) == ["C to G", "C to high C", "C to high E"]
expect [7, 12, 16].map(interval) == ["5th", "Octave", "Major 10th"]
