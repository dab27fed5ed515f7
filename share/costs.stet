// What a fingering is charged for. Working out the charges is left to the server, in
// src/scoring.stet, so that the page can't be asked for a score before the day is over.
import ./reach { Finger }

pub type Cost = Int where 0 <= it <= 20, "Choose a cost from 0 to 20."

// `stretch` is charged for each half step beyond a pupil's reach. A finger change was free before
// it had a price, so costs that were saved then are read with 0.
pub data Costs {
  stretch: Cost,
  crossing: Cost,
  black_thumb: Cost,
  lift: Cost,
  finger_change: Cost = 0,
}

pub const usual_costs = Costs { stretch: 2, crossing: 2, black_thumb: 3, lift: 5, finger_change: 1 }

pub type Reason = stretch(half_steps: Int) | crossing | black_thumb | lift | finger_change

// One awkward thing about getting to the note at position `at`, or about playing it.
pub data Charge { at: Size, reason: Reason, cost: Int }

// A fingering, with its bill.
pub data Scored { fingers: List<Finger>, charges: List<Charge>, total: Int }
  where total == charges.sum(charge => charge.cost)
