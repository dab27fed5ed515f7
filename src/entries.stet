// Handing in a fingering.
import calls { Seen }
import time { Date }
import server/backend { Staff, Tx, User }
import server/private_rows { Private }
import ../share/costs { Costs }
import ../share/music { Melody }
import ../share/reach { Finger, Reach }
import ./access
import ./state { Entry, State }

// All that a pupil's choice depends on. If any of it changes while their screen is open, they're
// told so before they can hand in. `earlier` is what they last handed in, perhaps on another
// device.
pub data Terms { melody: Melody, costs: Costs, reach: Reach, earlier: List<Finger>? }

export mutation hand_in(
  user: User,
  edit db: State,
  edit tx: Tx,
  date: Date,
  seen: Seen<Terms>,
  fingers: List<Finger>,
) {
  // What's saved is what the pupil chose, for the day that they chose it for.
  claim if succeeds {
    db.entries.row((date, tx.user_id))?.read(private_rows.read_as(tx.user_id))?.fingers == fingers
  }

  reach = access.player_reach(db, tx)
  puzzle = access.puzzle_to_play(db, tx.now, date)
  earlier = access.own_entry(db, user, tx.now, date)?.fingers
  seen.check_unchanged(Terms { melody: puzzle.melody, costs: puzzle.costs, reach, earlier })
  check_fingers(puzzle.melody, fingers)
  db.entries.put((date, tx.user_id), Private(tx.user_id, Entry { fingers, reach }))
}

// A refusal gives away a given finger, so first make sure that the pupil may see those.
pub fn check_fingers(melody: Melody, fingers: [Finger]) {
  if fingers.size != melody.notes.size {
    fail calls.invalid("Choose one finger for each of the {melody.notes.size} notes.")
  }

  if melody.first_departure(fingers) is some(at) {
    note = melody.notes[at]
    fail calls.invalid("Note {at + 1}, {note.name()}, has to keep the finger that it's given.")
  }
}

export query count(user: User, db: State, date: Date) -> Int {
  access.check_in_studio(db, user)
  db.entries.count_under(date)
}

// The ids of the pupils who have handed in. What they chose is hidden even from the teacher.
export query handed_in(_: Staff, db: State, date: Date) -> List<Text> {
  db.entries.all().under(date).keys().map(key => key.1)
}
