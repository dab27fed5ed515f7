// Finds the cheapest fingering, by dynamic programming. What a note costs depends only on its
// finger and the one before. So it's enough to keep five fingerings of the notes so far, which are
// the cheapest that end on each finger. Where a note's finger is given, all five end on that one.
import ../share/reach { Finger }
import ./scoring { Exercise }
import ./scoring_spec { cost_at, cost_of, is_fingering_of, keeps_given }

// A fingering of the first few notes. `oddness` only decides between those that cost the same.
data Route { fingers: List<Finger>, cost: Int, oddness: Int }

pub fn cheapest(exercise: Exercise) -> List<Finger> {
  claim is_fingering_of(exercise.melody, result)
  claim every other: List<Finger> {
    if is_fingering_of(exercise.melody, other) {
      cost_of(exercise, result) <= cost_of(exercise, other)
    }
  }

  var routes = ending_on_each(finger => start(exercise, finger_at(exercise, 0, finger)))
  for at in 1..exercise.melody.notes.size {
    // Each route is the cheapest way through the notes so far that ends on its finger.
    invariant are_best(exercise, routes, at)

    routes = advance(exercise, routes, at)
  }

  routes[best_index(routes)].fingers
}

fn ending_on_each(route_to: fn(Finger) -> Route) -> List<Route> {
  [route_to(1), route_to(2), route_to(3), route_to(4), route_to(5)]
}

fn finger_at(exercise: Exercise, at: Int, wanted: Finger) -> Finger {
  exercise.melody.notes[at].given else wanted
}

fn start(exercise: Exercise, finger: Finger) -> Route {
  proved require exercise.melody.notes[0].allows(finger)
  claim is_best(exercise, result, 1, finger)

  Route { fingers: [finger], cost: step_cost(exercise, 0, finger, finger), oddness: 0 }
}

fn advance(exercise: Exercise, routes: List<Route>, at: Size) -> List<Route> {
  proved require 1 <= at < exercise.melody.notes.size and are_best(exercise, routes, at)
  claim are_best(exercise, result, at + 1)

  ending_on_each(finger => best_onto(exercise, routes, at, finger_at(exercise, at, finger)))
}

// The cheapest way to play the note at `at` with `finger`.
fn best_onto(exercise: Exercise, routes: List<Route>, at: Size, finger: Finger) -> Route {
  proved require 1 <= at < exercise.melody.notes.size and are_best(exercise, routes, at)
  proved require exercise.melody.notes[at].allows(finger)
  claim is_best(exercise, result, at + 1, finger)

  longer = ending_on_each(previous => extend(exercise, routes[previous - 1], at, finger))
  longer[best_index(longer)]
}

fn extend(exercise: Exercise, route: Route, at: Size, finger: Finger) -> Route {
  previous = route.fingers[at - 1]
  Route {
    fingers: route.fingers + [finger],
    cost: route.cost + step_cost(exercise, at, previous, finger),
    oddness: route.oddness + oddness(exercise, at, previous, finger),
  }
}

fn step_cost(exercise: Exercise, at: Size, previous: Finger, finger: Finger) -> Int {
  exercise.charges_at(at, previous, finger).sum(charge => charge.cost)
}

// How far a move is from having one finger on each white key, as a beginner is taught to.
fn oddness(exercise: Exercise, at: Size, previous: Finger, finger: Finger) -> Int {
  notes = exercise.melody.notes
  if notes[at - 1].has_break_after { return 0 }
  rise = notes[at].degree() - notes[at - 1].degree()
  outward = if exercise.melody.hand is :right { rise } else { -rise }
  (Int(finger) - previous - outward).abs()
}

fn best_index(routes: [Route]) -> Size {
  require not routes.is_empty()
  claim result < routes.size and every route in routes { routes[result].cost <= route.cost }

  var best: Size = 0
  for index, route in routes {
    if (route.cost, route.oddness) < (routes[best].cost, routes[best].oddness) { best = index }
  }

  best
}

// ## What the proof keeps track of

spec fn are_best(exercise: Exercise, routes: [Route], size: Int) -> Bool {
  1 <= size <= exercise.melody.notes.size and routes.size == 5 and every finger: Finger {
    is_best(exercise, routes[finger - 1], size, finger_at(exercise, size - 1, finger))
  }
}

// No fingering of the first `size` notes that keeps their given fingers and ends on `last` is
// cheaper than this one.
spec fn is_best(exercise: Exercise, route: Route, size: Int, last: Finger) -> Bool {
  1 <= size <= exercise.melody.notes.size
    and route.fingers.size == size
    and route.fingers[size - 1] == last
    and keeps_given(exercise.melody, route.fingers)
    and route.cost == cost_of(exercise, route.fingers)
    and every other: List<Finger> {
      if other.size == size and other[size - 1] == last and keeps_given(exercise.melody, other) {
        route.cost <= cost_of(exercise, other)
      }
    }
}
