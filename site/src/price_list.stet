// The costs and a pupil's reach, which are all that they need to work out a score.
import ../../share/costs { Costs }
import ../../share/reach { Reach }

pub table Item  | label: Str             | explanation: Str {
  stretch       | "Stretch"              | "For each half step that a move goes beyond the hand's reach."
  crossing      | "Thumb crossing"       | "The thumb passes under 2, 3 or 4, or one of them passes over it."
  black_thumb   | "Thumb on a black key" | "Each time. The thumb is short, and black keys are set back."
  lift          | "Lift"                 | "The same finger plays a new key, or fingers cross in any other way."
  finger_change | "Finger change"        | "The same key is played again with another finger."
}

table Item.cost(self, costs: Costs) -> Int {
  :stretch       | _ => costs.stretch
  :crossing      | _ => costs.crossing
  :black_thumb   | _ => costs.black_thumb
  :lift          | _ => costs.lift
  :finger_change | _ => costs.finger_change
}

pub view PriceList(costs: Costs) {
  <ul class="list">
    for item in Item.all {
      <li>
        <div>{item.label}<small>{item.explanation}</small></div>
        <strong class="price">"{item.cost(costs)}"</strong>
      </li>
    }
  </ul>
}

pub view ReachList(reach: Reach) {
  <p class="muted">"How many half steps each move can cover before it's a stretch."</p>
  <dl class="reaches">
    for a in 1..=4 {
      for b in 2..=5 if a < b {
        <div><dt>"{a}–{b}"</dt><dd>"{reach.between(a, b)}"</dd></div>
      }
    }
    <div><dt>"Crossing"</dt><dd>"{reach.crossing()}"</dd></div>
    <div><dt>"Lift"</dt><dd>"{reach.span}"</dd></div>
  </dl>
}
