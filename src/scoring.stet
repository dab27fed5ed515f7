// What a fingering costs. scoring_spec.stet says the same in another way, and the claims here tie
// the two together.
import ../share/costs { Charge, Costs, Scored }
import ../share/music { Hand, Melody, Note }
import ../share/reach { Finger, little_finger, Reach, thumb }
import ./scoring_spec { cost_at, cost_of, have_same_keys, is_across_a_break, leaves_breaks_free }

// A melody, as it's set for one pupil's hand.
pub data Exercise { melody: Melody, costs: Costs, reach: Reach }

// How the hand gets from one key to the next.
type Move = repeat | in_order | crossing | lift

// `outward` counts half steps toward the little finger's side of the hand.
fn classify(outward: Int, previous: Finger, finger: Finger) -> Move {
  if outward == 0 { return :repeat }
  if finger == previous { return :lift }
  if (outward > 0) == (finger > previous) { return :in_order }
  if min(previous, finger) == thumb and max(previous, finger) != little_finger {
    :crossing
  } else {
    :lift
  }
}

fn outward_steps(hand: Hand, from: Note, to: Note) -> Int {
  match hand {
    :right => to.pitch() - from.pitch()
    :left => from.pitch() - to.pitch()
  }
}

// The hand's move to the note at `at`. There's none to the first note, or across a break.
fn step_to(melody: Melody, at: Size) -> Int? {
  notes = melody.notes
  if at == 0 or notes[at - 1].has_break_after { return none }
  outward_steps(melody.hand, notes[at - 1], notes[at])
}

// All that the scoring looks at in a note. Melodies whose shapes match give away each other's
// answer, whatever their spelling, octave or hand.
data Shape { step: Int?, is_black: Bool }

fn Shape.matches(self, other: Shape) -> Bool {
  @is_black == other.is_black and (@step is none or other.step is none or @step == other.step)
}

// A break matches any step, so two melodies that are each like a third may not be alike.
pub fn are_alike(one: Melody, other: Melody) -> Bool {
  // No break or given finger can pass the same keys off as another melody.
  claim if have_same_keys(one, other) { result }

  size = one.notes.size
  if size != other.notes.size { return false }
  List.filled_by(size, at => shape_at(one, at).matches(shape_at(other, at))).all(it => it)
}

fn shape_at(melody: Melody, at: Size) -> Shape {
  Shape { step: step_to(melody, at), is_black: melody.notes[at].is_black() }
}

// The charges for playing the note at `at` with `finger`, when the one before had `previous`. At
// the first note and after a break, `previous` is ignored.
pub fn Exercise.charges_at(self, at: Size, previous: Finger, finger: Finger) -> List<Charge> {
  require at < @melody.notes.size
  claim result.sum(charge => charge.cost) == cost_at(self, at, previous, finger)
  claim every charge in result { charge.at == at and not is_across_a_break(@melody, charge) }

  var charges = List<Charge>()
  if step_to(@melody, at) is some(outward) {
    charges = @move_charges(at, outward, previous, finger)
  }

  if finger == thumb and @melody.notes[at].is_black() {
    charges.push(Charge { at, reason: :black_thumb, cost: @costs.black_thumb })
  }

  charges
}

fn Exercise.move_charges(
  self,
  at: Size,
  outward: Int,
  previous: Finger,
  finger: Finger,
) -> List<Charge> {
  move = classify(outward, previous, finger)
  comfortable = match move {
    :repeat | :in_order => @reach.between(previous, finger)
    :crossing => @reach.crossing()
    :lift => @reach.span
  }

  var charges = List<Charge>()
  if move is :crossing {
    charges.push(Charge { at, reason: :crossing, cost: @costs.crossing })
  }

  if move is :lift {
    charges.push(Charge { at, reason: :lift, cost: @costs.lift })
  }

  // At 0 it isn't listed, so a day from before it had a price keeps its bills.
  if move is :repeat and finger != previous and @costs.finger_change > 0 {
    charges.push(Charge { at, reason: :finger_change, cost: @costs.finger_change })
  }

  excess = outward.abs() - comfortable
  if excess > 0 {
    charges.push(Charge { at, reason: :stretch(excess), cost: excess * @costs.stretch })
  }

  charges
}

pub fn Exercise.score(self, fingers: List<Finger>) -> Scored {
  require fingers.size == @melody.notes.size
  claim result.fingers == fingers
  claim result.total == cost_of(self, fingers)
  claim leaves_breaks_free(@melody, result)

  // Scored's `where` says that the charges add up to the total. This proves that its check never
  // fails. The exception is for a sum that overflows, which 24 notes can't come near.
  claim never panics except [prelude.Slice.sum]

  var charges = List<Charge>()
  for at, finger in fingers {
    // The charges so far are exactly the cost of the notes so far.
    invariant charges.sum(charge => charge.cost) == cost_of(self, fingers[..at])

    charges.append(@charges_at(at, fingers[max(at - 1, 0)], finger))
  }

  total = charges.sum(charge => charge.cost)
  Scored { fingers, charges, total }
}
