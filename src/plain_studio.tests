// Plays generated days on the real server and in a plain version of NOTES.md, and compares every
// board, review, try and list of standings.
import calls { Edit }
import time { Date }
import server/scenarios { kill, start, wait }
import ../share/costs { Costs, usual_costs }
import ../share/music { Hand, Melody, Note }
import ../share/reach { Finger, HandSize, Reach }
import ./account { signed_in, UserName }
import ./days
import ./entries { enter }
import ./main { play }
import ./people { enrolled, measure }
import ./plain_scoring {
  are_scored_alike, melody_of, plain_bill, plain_least, plain_total, with_given_fingers,
}
import ./planning { march, set_melody }
import ./results { Outcome, Placing }
import ./scoring { Exercise }
import ./standings { Period }
import ./studio { change_settings }
import ./tries

type Pupil = ann | bo | cy | di

// Low prices make ties, and scores that earn more than one star.
type Price = Int where 0 <= it <= 3

type Step =
  | hand_in(Pupil, [Finger; 4])
  | measure(Pupil, HandSize)
  | reprice([Price; 5])
  | set_melody(Hand, [Note; 4], is_annotated: Bool)
  | repeat_melody(u8, annotations_from: [Note; 4]?)
  | rename(Pupil, Pupil)
  | try_again(Pupil, u8, [Finger; 4])
  | crash

// These put earlier days just inside and just outside each period.
table Pause | days: Int {
  overnight | 1
  six_days  | 6
  a_week    | 7
  a_while   | 23
  a_month   | 30
}

type Steps = List<Step> where it.size <= 6

// The steps come between the morning's entries and the evening's.
data Day {
  hand: Hand,
  notes: [Note; 4],
  is_annotated: Bool,
  morning: [Finger; 4]?,
  steps: Steps,
  evening: [[Finger; 4]?; 4],
  pause: Pause,
  tried: [Finger; 4],
}

type Days = List<Day> where 1 <= it.size <= 4

// ## The plain version

data Handed { date: Date, pupil: Pupil, exercise: Exercise, fingers: List<Finger>, over: Int }

data Plain {
  today: Date,
  melody: Melody,
  day_costs: Costs = usual_costs,
  studio_costs: Costs = usual_costs,
  reaches: List<Reach>,
  handed: List<Handed> = [],
  finished: List<(Date, Melody, Costs)> = [],
  names: List<UserName> = ["ann", "bo", "cy", "di"],
}

fn Plain.on(self, date: Date) -> List<Handed> { @handed.filter(it => it.date == date) }

fn Plain.exercise_for(self, pupil: Pupil) -> Exercise {
  Exercise { melody: @melody, costs: @day_costs, reach: @reaches[Int(pupil)] }
}

fn stars_for(over: Int) -> Int { [10, 9, 8, 7, 6, 5, 4, 3, 2].get(over) else 1 }

// Takes each line's score and text, and lists them from the highest score down, with places.
fn placed(lines: [(Int, Text)]) -> List<Text> {
  ordered = lines.sorted_by(line => (-line.0, line.1[..]))
  ordered.map(line => "{(ordered.find_where(other => other.0 == line.0) else never) + 1}. {line.1}")
}

fn Plain.board(self, date: Date) -> List<Text> {
  placed(@on(date).map(it => {
    total = plain_total(it.exercise, it.fingers)
    (-it.over, "{@names[Int(it.pupil)]} {total} {total - it.over} {it.over} {stars_for(it.over)}")
  }))
}

fn Plain.standings(self, days_back: Int) -> List<Text> {
  placed(Pupil.all.filter_map(pupil => {
    overs = @handed
      .filter(it => it.pupil == pupil and 1 <= time.days_between(it.date, @today) <= days_back)
      .map(it => it.over)
    if overs.is_empty() { return none }
    (stars, average) = (overs.sum(over => stars_for(over)), F64(overs.sum()) / F64(overs.size))
    some(
      (stars, "{@names[Int(pupil)]} {stars} {overs.size} {overs.count(it => it == 0)} {average}")
    )
  }))
}

// ## Taking a step in both

fn take_step(edit plain: Plain, step: Step) {
  is_played = not plain.on(plain.today).is_empty()
  match step {
    :hand_in(pupil, chosen) => {
      (date, exercise) = (plain.today, plain.exercise_for(pupil))
      fingers = with_given_fingers(plain.melody, chosen)
      if [0, 1, 2, 3].first_where(at => chosen[at] != fingers[at]) is some(wrong) {
        expect enter(signed_in(pupil.name), chosen.map(it => it)) fails e
          and e.message.starts_with("Note {wrong + 1},")
      }

      enter(signed_in(pupil.name), fingers)
      over = plain_total(exercise, fingers) - plain_least(exercise)
      plain.handed.retain(it => it.date != date or it.pupil != pupil)
      plain.handed.push(Handed { date, pupil, exercise, fingers, over })
    }
    :measure(pupil, size) => {
      measure(signed_in(pupil.name), size.reach)
      plain.reaches[Int(pupil)] = size.reach
    }
    :reprice([stretch, crossing, black_thumb, lift, finger_change]) => {
      plain.studio_costs = Costs { stretch, crossing, black_thumb, lift, finger_change }
      change_settings(costs: plain.studio_costs)
      if not is_played { plain.day_costs = plain.studio_costs }
    }
    :set_melody(hand, notes, is_annotated) => {
      melody = melody_of(hand, notes, is_annotated)
      typed = music.write_notes(melody.notes)
      if is_played {
        expect set_melody(plain.today, typed, hand: hand) fails e and e.kind is :forbidden
      } else {
        set_melody(plain.today, typed, hand: hand)
        (plain.melody, plain.day_costs) = (melody, plain.studio_costs)
      }
    }
    :repeat_melody(which, annotations_from) => {
      if plain.finished.is_empty() { return }
      Melody { hand, notes } = copy plain.finished[which % plain.finished.size].1
      var again = [notes[0], notes[1], notes[2], notes[3]]
      if annotations_from is some(others) {
        for at, other in others {
          (again[at].given, again[at].has_break_after) = (other.given, other.has_break_after)
        }
      }

      take_step(edit plain, :set_melody(hand, again, is_annotated: true))
    }
    :rename(pupil, namesake) => {
      // The new name sorts beside the namesake's, but is never the same as anyone's.
      name = UserName("{namesake.name}{pupil.name}")
      id = copy signed_in(pupil.name).send(Server.account.me()).id
      _ = signed_in("teacher")
        .send(Server.people.rename(id, Edit.of(plain.names[Int(pupil)], name)))
      plain.names[Int(pupil)] = name
    }
    :try_again(pupil, which, chosen) => {
      if plain.finished.is_empty() { return }
      (date, melody, costs) = plain.finished[which % plain.finished.size]
      if are_scored_alike(melody, plain.melody) {
        expect signed_in(pupil.name).send(Server.tries.score(date, chosen.map(it => it))) fails e
          and e.kind is :forbidden
      } else {
        check_try(plain, pupil, (date, melody, costs), chosen)
      }
    }
    :crash => {
      kill()
      start([])
    }
  }
}

// ## Comparing them

fn outcome(pupil: Pupil, date: Date) -> Outcome? {
  signed_in(pupil.name).send(Server.results.of_day(date, none))
}

fn lines_of(board: [Placing]) -> List<Text> {
  board.map(it => "{it.place}. {it.name} {it.total} {it.best_total} {it.over_best} {it.stars}")
}

fn check_standings(plain: Plain) {
  ann = signed_in("ann")
  for (period, days_back) in [(Period.week, 7), (:month, 30), (:ever, 1000)] {
    listed = ann.send(Server.standings.list(period)).map(it => {
      "{it.place}. {it.name} {it.stars} {it.days_played} {it.perfect_days} {it.average_over}"
    })

    expect listed == plain.standings(days_back)
  }
}

fn check_try(plain: Plain, pupil: Pupil, day: (Date, Melody, Costs), chosen: [Finger]) {
  ((date, melody, costs), client) = (day, signed_in(pupil.name))
  fingers = with_given_fingers(melody, chosen)
  if [0, 1, 2, 3].first_where(at => chosen[at] != fingers[at]) is some(wrong) {
    expect client.send(Server.tries.score(date, chosen.map(it => it))) fails e
      and e.message.starts_with("Note {wrong + 1},")
  }

  handed = plain.on(date).first_where(it => it.pupil == pupil)
  exercise = handed?.exercise else Exercise { melody, costs, reach: plain.reaches[Int(pupil)] }
  tried = client.send(Server.tries.score(date, fingers))
  expect tried.scored.fingers == fingers and tried.scored.charges == plain_bill(exercise, fingers)
  expect tried.reach == exercise.reach and tried.best_total == plain_least(exercise)
}

// `date` is the day that has just been played.
fn check_day(plain: Plain, date: Date) {
  for pupil in Pupil.all {
    Outcome { board, review, .. } = outcome(pupil, date) else panic("the day isn't marked")
    expect lines_of(board) == plain.board(date)

    shown = review else panic("every pupil has a review")
    handed = plain.on(date).first_where(it => it.pupil == pupil)
    exercise = handed?.exercise else plain.exercise_for(pupil)
    expect shown.name == plain.names[Int(pupil)] and shown.reach == exercise.reach
    expect shown.played?.fingers == handed?.fingers
    expect shown.played?.charges == handed.map(it => plain_bill(exercise, it.fingers))
    expect shown.best.charges == plain_bill(exercise, shown.best.fingers)
    expect shown.best.total == plain_least(exercise)
    expect shown.best.fingers == with_given_fingers(exercise.melody, shown.best.fingers)
  }
}

// Today is open, so it hides the fingerings of just those days that are scored like it.
fn check_earlier_days(plain: Plain) {
  for (date, melody, _) in plain.finished {
    is_hidden = are_scored_alike(melody, plain.melody)
    for pupil in Pupil.all {
      shown = outcome(pupil, date) else panic("the day isn't marked")
      expect lines_of(shown.board) == plain.board(date)
      expect (shown.review is none) == is_hidden
      expect shown.hidden_until
        == if is_hidden { some(plain.today.start_of_day() + 24h) } else { none }

      own = plain.on(date).first_where(it => it.pupil == pupil and not is_hidden)
      day = signed_in(pupil.name).send(Server.days.show(date))
      expect day.entry?.fingers == own?.fingers
      expect day.puzzle?.melody.notes == melody.notes.map(note => Note {
        ..note,
        given: if is_hidden { none } else { note.given },
      })
    }
  }
}

fn play_day(edit plain: Plain, day: Day) {
  date = plain.today
  take_step(edit plain, :set_melody(day.hand, day.notes, day.is_annotated))
  if day.morning is some(fingers) { take_step(edit plain, :hand_in(:ann, fingers)) }
  for step in day.steps { take_step(edit plain, step) }
  for at, pupil in Pupil.all {
    if day.evening[at] is some(fingers) { take_step(edit plain, :hand_in(pupil, fingers)) }
  }

  // Nothing of a day counts until it's over.
  expect outcome(:ann, date) is none
  check_standings(plain)
  check_earlier_days(plain)

  finished = (date, plain.melody, plain.day_costs)
  plain.finished.push(finished)
  plain.today = date.plus_days(day.pause.days) else never
  wait(plain.today.start_of_day() + 9h - Clock.now())

  // The tries come first, so that any trace of them would show.
  for pupil in Pupil.all { check_try(plain, pupil, finished, day.tried) }
  check_day(plain, date)
  check_standings(plain)
}

test "the boards, reviews, tries and standings agree with a plain version" (
  sizes: [HandSize; 4],
  prices: [Price; 5],
  days: Days,
) with scenarios {
  set_time_limit(5m)
  play(() => {
    for at, pupil in Pupil.all { _ = enrolled(pupil.name, sizes[at]) }
    melody = melody_of(days[0].hand, days[0].notes)
    var plain = Plain { today: march(1), melody, reaches: sizes.map(size => size.reach) }
    take_step(edit plain, :reprice(prices))
    for day in days { play_day(edit plain, day) }
  })
}
