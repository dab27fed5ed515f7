// These tests break each rule in `State.rules` on purpose. The mutations never do, so nothing else
// would notice if a rule were weakened or removed.
import ../share/music { Melody }
import ../share/reach { HandSize }
import ./melodies { arpeggio }
import ./scoring { Exercise }

const large_hand = Pupil { reach: HandSize.large.reach }

const monday = Date { year: 2027, month: 3, day: 1 }
const tuesday = Date { year: 2027, month: 3, day: 2 }
const midnight = tuesday.start_of_day()
const noon = midnight - 12h

fn puzzle_for(date: Date, notes: Str = arpeggio) -> Puzzle {
  melody = Melody.read(:right, notes) catch _ { never }
  opens = date.start_of_day()
  Puzzle("Arpeggio", melody, usual_costs, opens, opens + 24h)
}

// Ann and Bo are pupils with small hands, and there's a puzzle for Monday and for Tuesday. Bo has
// handed in Monday's.
fn sample_state() -> State {
  var sample = State {}
  for id in ["ann", "bo"] { sample.pupils.put(id, Pupil { reach: HandSize.small.reach }) }
  for date in [monday, tuesday] { sample.puzzles.put(date, puzzle_for(date)) }
  put_entry(edit sample, "bo")
  sample
}

fn put_entry(
  edit db: State,
  pupil_id: Str,
  date: Date = monday,
  fingers: List<Finger> = [1, 2, 3, 5],
  size: HandSize = :small,
) {
  db.entries.put((date, pupil_id), Private(pupil_id, Entry { fingers, reach: size.reach }))
}

// Returns whether the rules let `user_id` make this edit. Only "teacher" is a teacher.
fn is_allowed(
  user_id: Str,
  now: Moment = noon,
  from: State? = none,
  make_edit: fn(edit State),
) -> Bool {
  before = from else sample_state()
  role = if user_id == "teacher" { Role.teacher } else { Role.pupil }
  var after = copy before, tx = saved_state.fake_tx(user_id, now, role.rank())
  make_edit(edit after)
  saved_state.run_rules(before, after, edit tx)
  tx.broken_rule is none
}

test "only a teacher can set someone else's name" {
  expect is_allowed(each("ann", "teacher"), db => db.names.put("ann", "Ann"))
  expect not is_allowed("bo", db => db.names.put("ann", "Ann"))
}

test "only a teacher can change a name once it's been given" {
  var named = sample_state()
  named.names.put("ann", "Ann")
  expect is_allowed("teacher", from: copy named, db => db.names.put("ann", "Anne"))
  expect not is_allowed(each("ann", "bo"), from: copy named, db => db.names.put("ann", "Anne"))
  expect not is_allowed("ann", from: copy named, db => db.names.remove("ann"))
}

test "only a teacher records a reach" {
  expect is_allowed("teacher", db => db.pupils.put("ann", large_hand))
  expect not is_allowed(each("ann", "bo", ""), db => db.pupils.put("ann", large_hand))
  expect not is_allowed("bo", db => db.pupils.remove("ann"))
}

test "only a teacher changes the settings" {
  expect is_allowed("teacher", db => db.studio.costs.lift = 0)
  expect not is_allowed(each("ann", ""), db => db.studio.costs.lift = 0)
  expect not is_allowed("ann", db => db.studio.zone_name = "Asia/Tokyo")
}

fn retitle(edit db: State, date: Date) {
  _ = db.puzzles.update(date, it => { it.title = "New" })
}

test "only a teacher sets a melody" {
  expect is_allowed("teacher", db => retitle(edit db, tuesday))
  expect not is_allowed(each("ann", ""), db => retitle(edit db, tuesday))
  expect not is_allowed("ann", db => db.puzzles.remove(tuesday))
}

test "a puzzle doesn't change once its day is over" {
  last_moment = midnight + 24h - 1ms
  expect is_allowed("teacher", last_moment, db => retitle(edit db, tuesday))
  expect not is_allowed("teacher", last_moment + 1ms, db => retitle(edit db, tuesday))
  expect not is_allowed("teacher", last_moment + 1ms, db => db.puzzles.remove(tuesday))
}

test "a puzzle doesn't change once it's been played" {
  expect not is_allowed("teacher", db => retitle(edit db, monday))
  expect not is_allowed("teacher", db => db.puzzles.remove(monday))
}

test "a puzzle isn't given a deadline that has already come" {
  was = puzzle_for(tuesday)
  (left, is_fine) = each((1ms, true), (0ms, false), (-1h, false))
  moved = Puzzle(was.title, was.melody, was.costs, noon - 2h, noon + left)
  expect is_allowed("teacher", db => db.puzzles.put(tuesday, moved)) == is_fine
}

test "only a pupil can hand in or change their entry" {
  expect is_allowed("ann", db => put_entry(edit db, "ann"))
  expect is_allowed("bo", db => put_entry(edit db, "bo", fingers: [1, 1, 1, 1]))
  expect not is_allowed(each("ann", "teacher", ""), db => put_entry(edit db, "bo", fingers: [
    1, 1, 1, 1,
  ]))
  expect not is_allowed(each("ann", "teacher"), db => db.entries.remove((monday, "bo")))
  expect not is_allowed("teacher", db => {
    db.pupils.put("teacher", large_hand)
    put_entry(edit db, "teacher", size: :large)
  })
}

test "an entry only changes during its day" {
  expect is_allowed("ann", midnight - 1ms, db => put_entry(edit db, "ann", monday))
  expect not is_allowed("ann", midnight, db => put_entry(edit db, "ann", monday))
  expect not is_allowed("ann", midnight - 1ms, db => put_entry(edit db, "ann", tuesday))
  expect is_allowed("ann", midnight, db => put_entry(edit db, "ann", tuesday))
}

test "an entry has its pupil's reach, and a finger for each note" {
  expect not is_allowed("ann", db => put_entry(edit db, "ann", size: :large))
  expect not is_allowed("ann", db => put_entry(edit db, "ann", fingers: [1, 2, 3]))
  expect not is_allowed("mal", db => put_entry(edit db, "mal"))
}

// Bo's result for Monday, unless it's given something else. His own fingering is the cheapest.
fn result_for(
  fingers: List<Finger> = [1, 2, 3, 5],
  best: List<Finger> = [1, 2, 3, 5],
  size: HandSize = :small,
  notes: Str = arpeggio,
  costs: Costs = usual_costs,
) -> Result {
  melody = Melody.read(:right, notes) catch _ { never }
  exercise = Exercise { melody, costs, reach: size.reach }
  Result { reach: size.reach, played: exercise.score(fingers), best: exercise.score(best) }
}

fn put_result(edit db: State, marked: Result = result_for()) {
  db.results.put((monday, "bo"), marked)
}

fn mark(edit db: State, date: Date) {
  _ = db.puzzles.update(date, it => { it = it.marked() })
}

fn mark_monday(edit db: State, marked: Result = result_for()) {
  put_result(edit db, marked: marked)
  mark(edit db, monday)
}

test "a day isn't marked, and no result is saved, until it's over" {
  expect is_allowed("", midnight, db => mark_monday(edit db))
  expect not is_allowed("", midnight - 1ms, db => put_result(edit db))
  expect not is_allowed(each("", "teacher"), db => mark(edit db, tuesday))
}

test "a result is only saved along with the marking of its day" {
  expect not is_allowed("", midnight, db => put_result(edit db))
}

// Whether the job may mark Monday with this result, if Bo handed in these fingers.
fn may_mark(marked: Result, fingers: List<Finger> = [1, 2, 3, 5]) -> Bool {
  var before = sample_state()
  put_entry(edit before, "bo", fingers: fingers)
  is_allowed("", midnight, from: before, db => mark_monday(edit db, marked: marked))
}

test "every entry gets a result, for the pupil's own fingers and reach" {
  expect not is_allowed("", midnight, db => mark(edit db, monday))
  expect not may_mark(result_for(fingers: [1, 1, 1, 1]))
  expect not may_mark(result_for(size: :large))
  expect not may_mark(Result { ..result_for(), reach: HandSize.large.reach })
}

test "nobody gets a result without an entry" {
  expect not is_allowed("", midnight, db => {
    mark_monday(edit db)
    db.results.put((monday, "ann"), result_for())
  })
}

test "a result is for that day's melody and prices" {
  expect not may_mark(result_for(notes: "C4 D4 E4 G4"))
  expect not may_mark(result_for(costs: Costs { ..usual_costs, stretch: 1 }))

  // Here only the pupil's own bill is wrong.
  hops: List<Finger> = [3, 3, 3, 3]
  expect may_mark(result_for(fingers: hops), fingers: hops)
  expect not may_mark(
    result_for(fingers: hops, costs: Costs { ..usual_costs, lift: 4 }),
    fingers: hops,
  )
}

test "a result's listed costs can't be moved to other notes, even if they add up" {
  var marked = result_for()
  if each(true, false) { marked.played.charges[0].at = 0 } else { marked.best.charges[0].at = 0 }
  expect not may_mark(marked)
}

test "an entry keeps its day's given fingers, and so does the fingering that it's measured against" {
  notes = "C4 D4 E4-3 F4"
  var before = sample_state()
  before.puzzles.put(monday, puzzle_for(monday, notes: notes))
  expect is_allowed("ann", from: copy before, db => put_entry(edit db, "ann"))
  expect not is_allowed("ann", from: copy before, db => put_entry(edit db, "ann", fingers: [
    2, 3, 4, 5,
  ]))

  // Both of these are free.
  keeps_them = each(true, false)
  best: List<Finger> = if keeps_them { [1, 2, 3, 4] } else { [2, 3, 4, 5] }
  marked = result_for(best: best, notes: notes)
  expect is_allowed("", midnight, from: before, db => mark_monday(edit db, marked: marked))
    == keeps_them
}

test "a result is measured against a fingering that's really the cheapest" {
  hops: List<Finger> = [3, 3, 3, 3]
  expect not may_mark(result_for(fingers: hops, best: hops), fingers: hops)
  expect not may_mark(Result { ..result_for(), best: result_for(size: :large).best })

  // This has the cheapest total, beside other fingers.
  var marked = result_for()
  marked.best.fingers = hops
  expect not may_mark(marked)
}

test "a day that has been marked stays as it is, even if the clock is set back" {
  var marked = sample_state()
  mark_monday(edit marked)
  expect not is_allowed("ann", from: copy marked, db => put_entry(edit db, "ann"))
  expect not is_allowed(
    "teacher",
    midnight,
    from: copy marked,
    db => db.results.remove((monday, "bo")),
  )
  expect not is_allowed("", midnight, from: copy marked, db => {
    _ = db.results.update((monday, "bo"), it => { it.best.fingers = [1, 1, 1, 1] })
  })
}
