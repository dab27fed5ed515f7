// Proves that what's still secret makes no difference to a reply. Nothing calls this code.
import calls { Seen }
import time { Date }
import server/backend { Now, Tx, User }
import server/private_rows { Private }
import ../share/reach { Finger }
import ./access
import ./calendar
import ./days
import ./entries { Terms }
import ./puzzles { Puzzle }
import ./repeats_spec { alike_until, answers_an_open_day }
import ./results
import ./roles { Role }
import ./standings { Period }
import ./state { Entry, State }
import ./studio
import ./tries

type Reply<T, E> = sent(T) | refused(E)

fn reply<T, E>(answer: fn() -> T fails E) -> Reply<T, E> {
  :sent(answer() catch refusal { return :refused(refusal) })
}

// Gives someone else's entry other fingers, or another reach. That it exists is no secret.
fn change_entry(edit db: State, user: User, key: (Date, Text), other: Entry) -> Bool {
  stored = db.entries.get(key) else return false
  if key.1 == user.id { return false }
  db.entries.put(key, Private(stored.owner, other))
  true
}

fn is_later(puzzle: Puzzle?, now: Moment) -> Bool {
  found = puzzle else return true
  now < found.opens and now < found.closes and not found.is_marked
}

// Sets, changes or removes the puzzle of a day that hasn't begun, if the user is a pupil.
fn change_later_day(edit db: State, user: User, now: Moment, date: Date, other: Puzzle?) -> Bool {
  if user.role >= Role.teacher.rank() { return false }
  if not is_later(db.puzzles.get(date), now) or not is_later(other, now) { return false }
  if other is some(puzzle) { db.puzzles.put(date, puzzle) } else { db.puzzles.remove(date) }
  true
}

// What a secret could have been instead.
pub type Secret = entry((Date, Text), Entry) | later_day(Date, Puzzle?)

// Returns false if that's no secret from this user.
fn change(edit db: State, user: User, now: Moment, secret: Secret) -> Bool {
  match secret {
    :entry(key, other) => change_entry(edit db, user, key, other)
    :later_day(date, other) => change_later_day(edit db, user, now, date, other)
  }
}

// Two walks of the puzzles aren't known to agree, so this goes by what `hidden_until` claims.
proof fn hiding_goes_by_open_days(one: State, other: State, now: Moment) {
  require every date: Date {
    identical(one.puzzles.row(date), other.puzzles.row(date))
      or (is_later(one.puzzles.row(date), now) and is_later(other.puzzles.row(date), now))
  }

  claim every puzzle: Puzzle {
    access.hidden_until(one, now, puzzle) == access.hidden_until(other, now, puzzle)
  }

  prove every puzzle: Puzzle {
    every date: Date {
      alike_until(one, date, now, puzzle.melody) == alike_until(other, date, now, puzzle.melody)
    }
  }
}

// ## The proofs
// Add one for each new query that reads a puzzle, an entry or a result. `results.latest` and
// `days.all_open` have none, since a proof can't compare two walks of a table that has changed.

pub fn day_keeps_secrets(
  edit db: State,
  user: User,
  now: Now,
  secret: Secret,
  wanted: Date?,
) -> ProofOnly<Bool> fails nothing {
  claim result

  spec was = db
  before = reply(() => days.show(user, db, now, wanted))
  if not change(edit db, user, now, secret) { return proof_only(true) }
  proof hiding_goes_by_open_days(was, db, now)
  spec date = wanted else studio.today(db.studio, now)
  prove if db.puzzles.row(date) is some(puzzle) {
    identical(access.melody(was, user, now, puzzle), access.melody(db, user, now, puzzle))
  }

  after = reply(() => days.show(user, db, now, wanted))
  proof_only(identical(before, after))
}

pub fn calendar_keeps_secrets(
  edit db: State,
  user: User,
  now: Now,
  secret: Secret,
  date: Date,
) -> ProofOnly<Bool> fails nothing {
  claim result

  before = reply(() => calendar.listing(db, user, now, date))
  if not change(edit db, user, now, secret) { return proof_only(true) }
  after = reply(() => calendar.listing(db, user, now, date))
  proof_only(identical(before, after))
}

pub fn count_keeps_secrets(
  edit db: State,
  user: User,
  now: Now,
  secret: Secret,
  date: Date,
) -> ProofOnly<Bool> fails nothing {
  claim result

  before = reply(() => entries.count(user, db, date))
  if not change(edit db, user, now, secret) { return proof_only(true) }
  after = reply(() => entries.count(user, db, date))
  proof_only(identical(before, after))
}

pub fn outcome_keeps_secrets(
  edit db: State,
  user: User,
  now: Now,
  secret: Secret,
  date: Date,
  pupil_id: Text?,
) -> ProofOnly<Bool> fails nothing {
  claim result

  spec was = db
  before = reply(() => results.of_day(user, db, now, date, pupil_id))
  if not change(edit db, user, now, secret) { return proof_only(true) }
  proof hiding_goes_by_open_days(was, db, now)
  after = reply(() => results.of_day(user, db, now, date, pupil_id))
  proof_only(identical(before, after))
}

pub fn try_keeps_secrets(
  edit db: State,
  user: User,
  now: Now,
  secret: Secret,
  date: Date,
  fingers: List<Finger>,
) -> ProofOnly<Bool> fails nothing {
  claim result

  spec was = db
  before = reply(() => tries.score(user, db, now, date, fingers))
  if not change(edit db, user, now, secret) { return proof_only(true) }
  proof hiding_goes_by_open_days(was, db, now)
  after = reply(() => tries.score(user, db, now, date, fingers))
  proof_only(identical(before, after))
}

// If a day would answer an open one, no reply tells one guess at its fingers from another.
pub fn tries_cannot_check_a_guess(
  db: State,
  user: User,
  now: Now,
  date: Date,
  one: List<Finger>,
  other: List<Finger>,
) -> ProofOnly<Bool> fails nothing {
  claim if answers_an_open_day(db, date, now) { result }

  first = reply(() => tries.score(user, db, now, date, one))
  second = reply(() => tries.score(user, db, now, date, other))
  proof_only(identical(first, second))
}

pub fn standings_keep_secrets(
  edit db: State,
  user: User,
  now: Now,
  secret: Secret,
  period: Period,
) -> ProofOnly<Bool> fails nothing {
  claim result

  before = reply(() => standings.list(user, db, now, period))
  if not change(edit db, user, now, secret) { return proof_only(true) }
  after = reply(() => standings.list(user, db, now, period))
  proof_only(identical(before, after))
}

// Whether an entry is accepted, and why not, can't be used to check a guess.
pub fn handing_in_keeps_secrets(
  edit db: State,
  tx: Tx,
  user: User,
  secret: Secret,
  date: Date,
  seen: Seen<Terms>,
  fingers: List<Finger>,
) -> ProofOnly<Bool> fails nothing {
  claim result

  before = reply(() => try_handing_in(db, tx, user, date, seen, fingers))
  if not change(edit db, user, tx.now, secret) { return proof_only(true) }
  after = reply(() => try_handing_in(db, tx, user, date, seen, fingers))
  proof_only(identical(before, after))
}

fn try_handing_in(
  db: State,
  tx: Tx,
  user: User,
  date: Date,
  seen: Seen<Terms>,
  fingers: List<Finger>,
) {
  var draft = copy db, draft_tx = copy tx

  // allow(lost-edit): only the reply is compared
  entries.hand_in(user, edit draft, edit draft_tx, date, seen, fingers)
}
