// The rules of scoring, as NOTES.md gives them. These are only for proofs, and are kept apart from
// the code that they check.
import ../share/costs { Charge, Scored }
import ../share/music { Melody }
import ../share/reach { Finger }
import ./scoring { Exercise }

// The cost of a fingering of the whole melody, or of its first few notes.
pub spec fn cost_of(exercise: Exercise, fingers: [Finger]) -> Int {
  require fingers.size <= exercise.melody.notes.size
  decreases fingers.size
  claim result >= 0

  if fingers.is_empty() { return 0 }
  last = fingers.size - 1
  cost_of(exercise, fingers[..last])
    + cost_at(exercise, last, fingers[max(last - 1, 0)], fingers[last])
}

// The cost of getting to one note, and of playing it.
pub spec fn cost_at(exercise: Exercise, at: Int, previous: Finger, finger: Finger) -> Int {
  require 0 <= at < exercise.melody.notes.size
  claim result >= 0

  notes = exercise.melody.notes
  playing = if finger == 1 and notes[at].is_black() { exercise.costs.black_thumb } else { 0 }
  if at == 0 or notes[at - 1].has_break_after { return playing }

  // The left hand is the right hand's mirror image, so it goes up as the right hand goes down.
  rise = notes[at].pitch() - notes[at - 1].pitch()
  if rise == 0 {
    return playing + (if finger == previous { 0 } else { exercise.costs.finger_change })
  }

  if (rise > 0) == (exercise.melody.hand is :right) {
    playing + move_cost(exercise, rise.abs(), previous, finger)
  } else {
    playing + move_cost(exercise, rise.abs(), finger, previous)
  }
}

// The cost of moving between two keys. `inner` plays the one that's on the thumb's side.
spec fn move_cost(exercise: Exercise, distance: Int, inner: Finger, outer: Finger) -> Int {
  (costs, reach) = (exercise.costs, exercise.reach)
  if inner < outer {
    costs.stretch * max(0, distance - reach.between(inner, outer))
  } else if outer == 1 and 2 <= inner <= 4 {
    costs.crossing + costs.stretch * max(0, distance - reach.crossing())
  } else {
    costs.lift + costs.stretch * max(0, distance - reach.span)
  }
}

pub spec fn leaves_breaks_free(melody: Melody, scored: Scored) -> Bool {
  every charge in scored.charges { not is_across_a_break(melody, charge) }
}

// A thumb on a black key is the one charge that isn't for getting to its note.
pub spec fn is_across_a_break(melody: Melody, charge: Charge) -> Bool {
  charge.reason is not :black_thumb and melody.notes.get(charge.at - 1)?.has_break_after == true
}

// Whether this fingers the whole melody, and keeps every given finger.
pub spec fn is_fingering_of(melody: Melody, fingers: [Finger]) -> Bool {
  fingers.size == melody.notes.size and keeps_given(melody, fingers)
}

// The fingers may be those of just the first few notes.
pub spec fn keeps_given(melody: Melody, fingers: [Finger]) -> Bool {
  fingers.size <= melody.notes.size and every at in 0..fingers.size {
    if melody.notes[at].given is some(given) { fingers[at] == given }
  }
}

pub spec fn have_same_keys(one: Melody, other: Melody) -> Bool {
  one.hand == other.hand
    and one.notes.size == other.notes.size
    and every at, note in one.notes { note.pitch() == other.notes[at].pitch() }
}
