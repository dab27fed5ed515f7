// How the page puts things into words.

// By how many half steps they have.
const intervals: [Str] = [
  "Unison", "Minor 2nd", "Major 2nd", "Minor 3rd", "Major 3rd", "4th", "Tritone", "5th",
  "Minor 6th", "Major 6th", "Minor 7th", "Major 7th", "Octave", "Minor 9th", "Major 9th",
  "Minor 10th", "Major 10th",
]

const keys_from_c: [Str] = ["C", "D♭", "D", "E♭", "E", "F", "F♯", "G", "A♭", "A", "B♭", "B"]

pub fn interval(steps: Int) -> Text { intervals[steps] }

pub fn half_steps(steps: Int) -> Text { steps.with_noun("half step", "half steps") }

// A distance as it can be tried at the piano.
pub fn keys_apart(steps: Int) -> Text {
  "C to {if steps >= 12 { "high " } else { "" }}{keys_from_c[steps % 12]}"
}

expect [7, 12, 16].map(keys_apart) == ["C to G", "C to high C", "C to high E"]
expect [7, 12, 16].map(interval) == ["5th", "Octave", "Major 10th"]
