// A slow, plain version of the scoring in NOTES.md. It calls none of the code that it checks, not
// even a note's pitch or a hand's reach, which the scoring and its proof share.
import ../share/costs { Charge, Costs }
import ../share/music { Hand, Melody, Note }
import ../share/reach { Finger, Reach }
import ./scoring { Exercise }

const key_names: [Str] = ["c", "", "d", "", "e", "f", "", "g", "", "a", "", "b"]

// Counts keys up from C0.
fn key_of(note: Note) -> Int {
  natural = 12 * note.octave + (key_names.find(note.letter.name) else never)
  match note.accidental {
    :natural => natural
    :sharp => natural + 1
    :flat => natural - 1
  }
}

fn reach_between(reach: Reach, low: Int, high: Int) -> Int {
  if (low, high) == (1, 5) { return reach.span }
  gaps: List<Int> = [reach.one_two, reach.two_three, reach.three_four, reach.four_five]
  min(gaps[low - 1..high - 1].sum(), reach.span)
}

fn move_charges(exercise: Exercise, at: Size, from: Int, to: Int) -> List<Charge> {
  (notes, costs, reach) = (exercise.melody.notes, exercise.costs, exercise.reach)
  rise = key_of(notes[at]) - key_of(notes[at - 1])
  if rise == 0 {
    if from == to or costs.finger_change == 0 { return [] }
    return [Charge { at, reason: :finger_change, cost: costs.finger_change }]
  }

  // The right hand's fingers count up the keyboard, and the left hand's count down it.
  (on_lower_key, on_higher_key) = if rise > 0 { (from, to) } else { (to, from) }
  is_in_order = match exercise.melody.hand {
    :right => on_lower_key < on_higher_key
    :left => on_lower_key > on_higher_key
  }

  var charges = List<Charge>(), comfortable: Int = reach.span
  if is_in_order {
    comfortable = reach_between(reach, min(from, to), max(from, to))
  } else if (from == 1 and to is 2..=4) or (to == 1 and from is 2..=4) {
    charges.push(Charge { at, reason: :crossing, cost: costs.crossing })
    comfortable = Int(reach.one_two).ceil_div(2)
  } else {
    charges.push(Charge { at, reason: :lift, cost: costs.lift })
  }

  too_far = rise.abs() - comfortable
  if too_far > 0 {
    charges.push(Charge { at, reason: :stretch(too_far), cost: too_far * costs.stretch })
  }

  charges
}

pub fn plain_bill(exercise: Exercise, fingers: [Finger]) -> List<Charge> {
  var charges = List<Charge>()
  for at, note in exercise.melody.notes {
    if at > 0 and not exercise.melody.notes[at - 1].has_break_after {
      charges.append(move_charges(exercise, at, fingers[at - 1], fingers[at]))
    }

    if fingers[at] == 1 and key_names[key_of(note) % 12] == "" {
      charges.push(Charge { at, reason: :black_thumb, cost: exercise.costs.black_thumb })
    }
  }

  charges
}

pub fn plain_total(exercise: Exercise, fingers: [Finger]) -> Int {
  plain_bill(exercise, fingers).sum(charge => charge.cost)
}

pub fn with_given_fingers(melody: Melody, chosen: [Finger]) -> List<Finger> {
  List.filled_by(chosen.size, at => melody.notes[at].given else chosen[at])
}

// Tries every fingering that keeps the given fingers, so keep the melody short.
pub fn plain_least(exercise: Exercise) -> Int {
  size = exercise.melody.notes.size
  var least = Int.max_value()
  for code in 0..Int(5).pow(size) {
    fingers = List.filled_by(size, at => Finger.of(code / Int(5).pow(at) % 5 + 1) else never)
    if with_given_fingers(exercise.melody, fingers) != fingers { continue }
    least = min(least, plain_total(exercise, fingers))
  }

  least
}

// Keeps as many of the generated annotations as a melody may have, or else none. They come so
// thickly that they'd leave few moves to check.
pub fn with_annotations(notes: [Note], is_annotated: Bool) -> List<Note> {
  left_to_choose = notes.find_where(note => note.given is none) else 0
  List.filled_by(notes.size, at => Note {
    ..notes[at],
    has_break_after: notes[at].has_break_after and is_annotated and at < notes.size - 1,
    given: if is_annotated and at != left_to_choose { notes[at].given } else { none },
  })
}

// Moves each note to an octave where that hand can play it, however it's spelled.
pub fn melody_of(hand: Hand, notes: [Note], is_annotated: Bool = false) -> Melody {
  Melody {
    hand,
    notes: with_annotations(notes, is_annotated).map(note => {
      is_high = note.octave % 2 == 1
      match hand {
        :right => Note { ..note, octave: if is_high { 5 } else { 4 } }
        :left => Note { ..note, octave: if is_high or note.letter is :c { 3 } else { 2 } }
      }
    }),
  }
}

type Playing = List<(Note, Finger)> where 4 <= it.size <= 24

test "each listed cost has the name, the note and the price that the plain version gives" (
  hand: Hand,
  playing: Playing,
  costs: Costs,
  reach: Reach,
  is_annotated: Bool,
) {
  exercise = Exercise {
    melody: melody_of(hand, playing.map(it => it.0), is_annotated),
    costs,
    reach,
  }

  fingers = playing.map(it => it.1)
  expect exercise.score(fingers).charges == plain_bill(exercise, fingers)
}

test "every move between two keys is charged as the plain version says" (reach: Reach) {
  prices = Costs { stretch: 2, crossing: 3, black_thumb: 5, lift: 7, finger_change: 11 }
  for hand in Hand.all {
    for note in music.read_notes(:right, "C4 C#4 D4 Eb4 E4 E#4 Gb4 G4 G#4 A4 Bb4 Cb5 B#4 F5 A5") {
      melody = melody_of(hand, [
        Note { letter: :c, octave: 4 },
        note,
        note,
        Note { letter: :d, octave: 4 },
      ])
      exercise = Exercise { melody, costs: prices, reach }
      for code in 0..25 {
        (from, to) = (Finger.of(code / 5 + 1) else never, Finger.of(code % 5 + 1) else never)
        expect exercise.score([from, to, from, to]).charges
          == plain_bill(exercise, [from, to, from, to])
      }
    }
  }
}

// Whether the two are billed alike for a hand that reaches almost nothing, whichever two fingers
// take turns at them. That tries every move between each two notes. Each has the other's breaks
// too.
pub fn are_scored_alike(first: Melody, second: Melody) -> Bool {
  if first.notes.size != second.notes.size { return false }
  (one, other) = (with_breaks_of(first, second), with_breaks_of(second, first))
  costs = Costs { stretch: 2, crossing: 3, black_thumb: 5, lift: 7, finger_change: 11 }
  reach = Reach { one_two: 1, two_three: 1, three_four: 1, four_five: 1, span: 4 }
  for code in 0..25 {
    pair = [Finger.of(code / 5 + 1) else never, Finger.of(code % 5 + 1) else never]
    fingers = List.filled_by(one.notes.size, at => pair[at % 2])
    if plain_bill(Exercise { melody: one, costs, reach }, fingers)
        != plain_bill(Exercise { melody: other, costs, reach }, fingers) {
      return false
    }
  }

  true
}

fn with_breaks_of(melody: Melody, other: Melody) -> Melody {
  var notes = copy melody.notes
  for at, note in other.notes {
    if note.has_break_after { notes[at].has_break_after = true }
  }

  Melody { hand: melody.hand, notes }
}
