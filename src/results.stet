// What the studio sees of a day once it has been marked.
import fields
import time { Date }
import server/backend { User }
import ../share/costs { Scored }
import ../share/reach { Reach }
import ./access
import ./account
import ./marking
import ./puzzles { Puzzle }
import ./ranking
import ./state { State }

pub data Placing {
  key pupil_id: Text,
  name: Text,
  place: Int,
  total: Int,
  best_total: Int,
  over_best: Int,
  stars: Int,
}

pub Placing is fields.Fields

// One pupil's fingering beside the cheapest for their reach. `played` is none if they missed the
// day.
pub data Review { key pupil_id: Text, name: Text, reach: Reach, played: Scored?, best: Scored }

pub data Outcome { board: List<Placing>, review: Review? }

// Reviews the pupil who is asked for. By default that's the user, or for a teacher, the winner.
export query of_day(user: User, db: State, date: Date, pupil_id: Text?) -> Outcome? {
  puzzle = try access.marked_puzzle(db, user, date)
  board = board_of(db, date)
  usual = if access.is_teacher(user) { board.first()?.pupil_id } else { some(user.id) }
  for id in [pupil_id, usual] {
    if review_of(db, date, id else continue) is some(review) { return Outcome { board, review } }
  }

  Outcome { board, review: review_of_missed_day(db, user, puzzle) }
}

fn board_of(db: State, date: Date) -> List<Placing> {
  results = db.results.all().under(date).to_list()
  closeness = results.map(((_, marked)) => -marked.over_best())
  board = results.map((((_, pupil_id), marked)) => Placing {
    pupil_id,
    name: account.name_of(db, pupil_id),
    place: ranking.place(-marked.over_best(), closeness),
    total: marked.played.total,
    best_total: marked.best.total,
    over_best: marked.over_best(),
    stars: ranking.stars(marked.over_best()),
  })

  board.sorted_by(placing => (placing.place, placing.name[..]))
}

fn review_of(db: State, date: Date, pupil_id: Text) -> Review? {
  marked = try db.results.get((date, pupil_id))
  name = account.name_of(db, pupil_id)
  Review { pupil_id, name, reach: marked.reach, played: marked.played, best: marked.best }
}

fn review_of_missed_day(db: State, user: User, puzzle: Puzzle) -> Review? {
  proved require puzzle.is_marked

  reach = try access.own_reach(db, user)
  best = marking.model_answer(puzzle, reach)
  Review { pupil_id: user.id, name: account.name_of(db, user.id), reach, played: none, best }
}

// `stars` is none unless the user handed in that day.
pub data Latest { date: Date, title: Text, stars: Int? }

// The last day that has been marked.
export query latest(user: User, db: State) -> Latest? {
  access.check_in_studio(db, user)
  for row in db.puzzles.all().reversed() {
    (date, puzzle) = (row.key(), row.value())
    if puzzle.is_marked {
      return Latest { date, title: puzzle.title, stars: stars_of(db, date, user.id) }
    }
  }

  none
}

pub fn stars_of(db: State, date: Date, pupil_id: Text) -> Int? {
  db.results.get((date, pupil_id)).map(marked => ranking.stars(marked.over_best()))
}
