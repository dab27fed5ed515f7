// What the studio sees of a day once it has been marked.
import fields
import time { Date }
import extra/text_order
import server/backend { Now, User }
import ../share/costs { Scored }
import ../share/reach { Reach }
import ./access
import ./account
import ./marking
import ./puzzles { Puzzle }
import ./ranking
import ./repeats_spec { answers_an_open_day }
import ./results_spec {
  has_own_figures, has_right_places, is_board, is_missed_review, is_placed, is_saved_review,
  lists_each_result,
}
import ./state { Result, State }

pub data Placing {
  key pupil_id: Text,
  name: Text,
  place: Int,
  total: Int,
  best_total: Int,
  over_best: Int,
  stars: Int,
}

pub Placing is fields.Fields

// One pupil's fingering beside the cheapest for their reach. `played` is none if they missed the
// day.
pub data Review { key pupil_id: Text, name: Text, reach: Reach, played: Scored?, best: Scored }

// While an alike melody is open, there's no review, and `hidden_until` is when that day ends.
pub data Outcome { board: List<Placing>, review: Review?, hidden_until: Moment? = none }

// Reviews the pupil who is asked for. By default that's the user, or for a teacher, the winner.
export query of_day(user: User, db: State, now: Now, date: Date, pupil_id: Text?) -> Outcome? {
  claim if succeeds {
    (result is not none) == (db.puzzles.row(date)?.is_marked == true)
  }

  claim if succeeds and result is some(outcome) { is_board(db, date, outcome.board) }
  claim if succeeds and result?.review is some(review) {
    is_saved_review(db, date, review) or is_missed_review(db, date, user.id, review)
  }

  claim if succeeds and result?.review is not none { not answers_an_open_day(db, date, now) }
  claim if succeeds and result?.hidden_until is not none { answers_an_open_day(db, date, now) }

  puzzle = try access.marked_puzzle(db, user, date)
  board = board_of(db, date)
  hidden_until = access.hidden_until(db, now, puzzle)
  if hidden_until is not none { return Outcome { board, review: none, hidden_until } }

  usual = if access.is_teacher(user) { board.first()?.pupil_id } else { some(user.id) }
  for id in [pupil_id, usual] {
    if review_of(db, date, id else continue) is some(review) { return Outcome { board, review } }
  }

  Outcome { board, review: review_of_missed_day(db, user, puzzle) }
}

fn board_of(db: State, date: Date) -> List<Placing> {
  claim lists_each_result(db, date, result)
  claim is_placed(result)

  in_order(placings(db, date, results_of(db, date)))
}

fn results_of(db: State, date: Date) -> List<((Date, Text), Result)> {
  claim result.size == db.results.count_under(date)
  claim every (key, marked) in result { key.0 == date and db.results.row(key) == marked }
  claim every id: Text {
    if db.results.row((date, id)) is not none {
      any (key, _) in result { key.1 == id }
    }
  }

  db.results.all().under(date).to_list()
}

fn placings(db: State, date: Date, results: [((Date, Text), Result)]) -> List<Placing> {
  proved require every (key, marked) in results { key.0 == date and db.results.row(key) == marked }
  claim result.size == results.size
  claim every (key, _) in results {
    any placing in result { placing.pupil_id == key.1 }
  }

  claim every placing in result { has_own_figures(db, date, placing) }
  claim has_right_places(result)

  closeness = results.map(((_, marked)) => -marked.over_best())
  results.map((((_, pupil_id), marked)) => Placing {
    pupil_id,
    name: account.name_of(db, pupil_id),
    place: ranking.place(-marked.over_best(), closeness),
    total: marked.played.total,
    best_total: marked.best.total,
    over_best: marked.over_best(),
    stars: ranking.stars(marked.over_best()),
  })
}

fn in_order(board: [Placing]) -> List<Placing> {
  proved require has_right_places(board)
  claim is_permutation(result, board)
  claim is_placed(result)

  board.sorted_by(placing => (placing.place, text_order.sort_key(placing.name)))
}

fn review_of(db: State, date: Date, pupil_id: Text) -> Review? {
  marked = try db.results.get((date, pupil_id))
  name = account.name_of(db, pupil_id)
  Review { pupil_id, name, reach: marked.reach, played: marked.played, best: marked.best }
}

fn review_of_missed_day(db: State, user: User, puzzle: Puzzle) -> Review? {
  proved require puzzle.is_marked

  reach = try access.own_reach(db, user)
  best = marking.cheapest_afterward(puzzle, reach)
  Review { pupil_id: user.id, name: account.name_of(db, user.id), reach, played: none, best }
}

// `stars` is none unless the user handed in that day.
pub data Latest { date: Date, title: Text, stars: Int? }

// The last day that has been marked.
export query latest(user: User, db: State) -> Latest? {
  claim if succeeds and result is some(shown) {
    db.puzzles.row(shown.date) is some(saved) and saved.is_marked and saved.title == shown.title
  }

  access.check_in_studio(db, user)
  for row in db.puzzles.all().reversed() {
    (date, puzzle) = (row.key(), row.value())
    if puzzle.is_marked {
      return Latest { date, title: puzzle.title, stars: stars_of(db, date, user.id) }
    }
  }

  none
}

pub fn stars_of(db: State, date: Date, pupil_id: Text) -> Int? {
  db.results.get((date, pupil_id)).map(marked => ranking.stars(marked.over_best()))
}
