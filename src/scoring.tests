import ../share/costs { Reason }
import ../share/reach { HandSize }

// No two of these are alike, so a charge at the wrong price shows.
const prices = Costs { stretch: 2, crossing: 3, black_thumb: 5, lift: 7, finger_change: 11 }

pub fn exercise_of(notes: Str, size: HandSize = :small, hand: Hand = :right) -> Exercise {
  melody = Melody.read(hand, notes) catch e { panic("{e.reason}") }
  Exercise { melody, costs: prices, reach: size.reach }
}

fn bill(exercise: Exercise, fingers: List<Finger>) -> List<(Int, Reason, Int)> {
  exercise.score(fingers).charges.map(charge => (Int(charge.at), charge.reason, charge.cost))
}

test "five neighboring keys under five fingers are free" {
  expect bill(exercise_of("C4 D4 E4 F4 G4"), [1, 2, 3, 4, 5]).is_empty()
  expect bill(exercise_of("C3 D3 E3 F3 G3", hand: :left), [5, 4, 3, 2, 1]).is_empty()
}

test "a scale has one thumb crossing, going up or down, in either hand" {
  (up, down) = ("C4 D4 E4 F4 G4", "G4 F4 E4 D4 C4")
  expect bill(exercise_of(up), [1, 2, 3, 1, 2]) == [(3, :crossing, 3)]
  expect bill(exercise_of(down), [2, 1, 4, 3, 2]) == [(2, :crossing, 3)]
  expect bill(exercise_of(up, hand: :left), [2, 1, 2, 1, 3])
    == [(2, :crossing, 3), (4, :crossing, 3)]
  expect bill(exercise_of(down, hand: :left), [1, 2, 3, 1, 2]) == [(3, :crossing, 3)]
}

test "a stretch costs each half step beyond the pupil's own reach" {
  octave = "C4 C5 C5 C5"
  expect bill(exercise_of(octave, :small), [1, 5, 5, 5]) == [(1, :stretch(5), 10)]
  expect bill(exercise_of(octave, :medium), [1, 5, 5, 5]) == [(1, :stretch(2), 4)]
  expect bill(exercise_of(octave, :large), [1, 5, 5, 5]).is_empty()
  expect bill(exercise_of("E4 C4 C4 C4"), [3, 2, 2, 2]) == [(1, :stretch(2), 4)]
}

test "one move can be a crossing, a stretch and a thumb on a black key" {
  scored = exercise_of("C4 F#4 G4 A4").score([2, 1, 2, 3])
  expect scored.charges.map(charge => charge.reason) == [:crossing, :stretch(4), :black_thumb]
  expect scored.total == 3 + 8 + 5
}

test "the same finger on a new key is a lift, and so is any crossing but the thumb's" {
  pair = each((3, 3), (1, 1), (3, 2), (5, 1))
  expect bill(exercise_of("C4 D4 D4 D4"), [pair.0, pair.1, pair.1, pair.1]) == [(1, :lift, 7)]
  expect bill(exercise_of("C4 A4 A4 A4"), [3, 3, 3, 3]) == [(1, :lift, 7), (1, :stretch(2), 4)]
}

test "a repeated key is free with the same finger, but a thumb on a black one pays each time" {
  expect bill(exercise_of("C4 C4 C4 C4"), [4, 4, 4, 4]).is_empty()
  expect bill(exercise_of("F#4 Gb4 F#4 Gb4"), [1, 1, 3, 1]) == [
    (0, :black_thumb, 5),
    (1, :black_thumb, 5),
    (2, :finger_change, 11),
    (3, :finger_change, 11),
    (3, :black_thumb, 5),
  ]
}

test "at a price of 0 a finger change isn't listed, though the other costs are" {
  free = Costs { stretch: 0, crossing: 0, black_thumb: 0, lift: 0, finger_change: 0 }
  expect bill(Exercise { ..exercise_of("C4 C4 C4 C4"), costs: free }, [5, 1, 4, 2]).is_empty()
  expect bill(Exercise { ..exercise_of("C4 C4 C4 D4"), costs: free }, [5, 1, 4, 4])
    == [(3, :lift, 0)]
}

test "no move across a break is charged, but a thumb on a black key still is" {
  (before, after) = (Finger(each(1..=5)), Finger(each(1..=5)))
  for notes in ["C4 C4 / C6 C6", "C4 C4 / C4 C4", "C5 C5 / B4 B4"] {
    expect bill(exercise_of(notes), [before, before, after, after]).is_empty()
  }

  expect bill(exercise_of("C4 D4/F#5 G5"), [1, 2, 1, 2]) == [(2, :black_thumb, 5)]
  expect bill(exercise_of("C4 D4/F4 G4"), [1, 1, 2, 2]) == [(1, :lift, 7), (3, :lift, 7)]
}

fn is_like(one: Str, other: Str) -> Bool {
  are_alike(exercise_of(one).melody, exercise_of(other).melody)
}

test "melodies are alike whatever the step across a break in either, if their black keys match" {
  broken = "C4 D4 E4 / G4 A4 B4"
  for other in ["C4 D4 E4 G4 A4 B4", "C4 D4 E4 C5 D5 E5", "C4 / G4 A4 C4 D4 E4"] {
    expect is_like(broken, other) and is_like(other, broken)
  }

  for other in ["C4 D4 E4 C5 D5 F5", "C4 D4 E4 / F#4 G#4 A#4", "C4 D4 E4 / G4 A4"] {
    expect not is_like(broken, other) and not is_like(other, broken)
  }

  expect not is_like("C4 D4 E4 G4 A4 B4", "C4 D4 E4 C5 D5 E5")
}
