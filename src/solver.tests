import ../share/costs { Costs }
import ../share/music { Hand, Melody, Note }
import ../share/reach { Reach }
import ./melodies { arpeggio }
import ./plain_scoring { melody_of, with_given_fingers, with_annotations }
import ./scoring { exercise_of }

fn least_cost(exercise: Exercise) -> Int { exercise.score(cheapest(exercise)).total }

test "of the fingerings that are free, it picks the one that a teacher would write" {
  ode_to_joy = "E4 E4 F4 G4 G4 F4 E4 D4 C4 C4 D4 E4"
  expect cheapest(exercise_of(ode_to_joy, :large)) == [3, 3, 4, 5, 5, 4, 3, 2, 1, 1, 2, 3]
  expect cheapest(exercise_of("C3 D3 E3 F3 G3", hand: :left)) == [5, 4, 3, 2, 1]
}

test "a scale gets its usual fingering" {
  expect cheapest(exercise_of("D4 E4 F#4 G4 A4 B4 C#5 D5")) == [1, 2, 3, 1, 2, 3, 4, 5]
  expect cheapest(exercise_of("C3 D3 E3 F3 G3 A3 B3 C4", hand: :left)) == [5, 4, 3, 2, 1, 3, 2, 1]
}

test "the same melody can be free for a large hand, and not for a small one" {
  expect least_cost(exercise_of(arpeggio, :large)) == 0

  // With 1 2 3 5, each of the last two moves is a half step too far.
  expect least_cost(exercise_of(arpeggio, :small)) == 4
}

test "given fingers are kept, even where they cost more" {
  expect cheapest(exercise_of("C4-5 D4 E4-5 F4-1")) is [5, _, 5, 1]
  expect least_cost(exercise_of("F#4-1 G4 A4 B4")) == 5
}

// Tries all 3,125 fingerings of five notes, apart from those that don't keep the given fingers.
fn least_cost_by_trying_all(exercise: Exercise) -> Int {
  var least = Int.max_value()
  for code in 0..3125 {
    fingers = [1, 5, 25, 125, 625].map(power => Finger.of(code / power % 5 + 1) else never)
    if with_given_fingers(exercise.melody, fingers) != fingers { continue }
    least = min(least, exercise.score(fingers).total)
  }

  least
}

test "it costs no more than trying every fingering does" (
  hand: Hand,
  drawn: [Note; 5],
  costs: Costs,
  reach: Reach,
  is_annotated: Bool,
) {
  octave = if hand is :right { 4 } else { 2 }
  notes = drawn.map(note => Note { ..note, octave: octave + note.octave % 2 })
  if not notes.all(note => hand.can_play(note)) { return }
  exercise = Exercise {
    melody: Melody { hand, notes: with_annotations(notes, is_annotated) },
    costs,
    reach,
  }

  expect least_cost(exercise) == least_cost_by_trying_all(exercise)
  expect with_given_fingers(exercise.melody, cheapest(exercise)) == cheapest(exercise)
}

test "each phrase is fingered as it would be alone" (
  hand: Hand,
  first: [Note; 4],
  second: [Note; 4],
  costs: Costs,
  reach: Reach,
) {
  phrases = [first, second].map(notes => melody_of(hand, notes))
  text = phrases.map(phrase => music.write_notes(phrase.notes)).join(" / ")
  expect cheapest(Exercise { melody: Melody.read(hand, text), costs, reach })
    == phrases.flat_map(melody => cheapest(Exercise { melody, costs, reach }))
}
