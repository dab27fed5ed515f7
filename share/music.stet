// Notes and melodies, and how they're typed.
import ./reach { Finger }

// `pitch` counts half steps up from C.
pub table Letter | pitch: Int | label: Str {
  c              | 0          | "C"
  d              | 2          | "D"
  e              | 4          | "E"
  f              | 5          | "F"
  g              | 7          | "G"
  a              | 9          | "A"
  b              | 11         | "B"
}

pub table Accidental | shift: Int | sign: Str | typed: Str {
  natural            | 0          | ""        | ""
  sharp              | 1          | "♯"       | "#"
  flat               | -1         | "♭"       | "b"
}

pub type Octave = Int where 0 <= it <= 8

// A note keeps its spelling, since F♯ and G♭ share a key but not a line of the staff. A break is
// a rest or a phrase's end, which the hand moves freely across. `given` is the finger that
// the teacher has written in.
pub data Note {
  letter: Letter,
  accidental: Accidental = :natural,
  octave: Octave,
  has_break_after: Bool = false,
  given: Finger? = none,
}

// The key's MIDI number. Middle C, which is C4, is 60.
pub fn Note.pitch(self) -> Int { 12 * (@octave + 1) + @letter.pitch + @accidental.shift }

// Counts lines and spaces on the staff, or white keys, up from C0.
pub fn Note.degree(self) -> Int { 7 * @octave + Int(@letter) }

pub fn Note.is_black(self) -> Bool { @pitch() % 12 is 1 | 3 | 6 | 8 | 10 }

pub fn Note.allows(self, finger: Finger) -> Bool { @given is none or @given == finger }

pub fn Note.name(self) -> Text { "{@letter.label}{@accidental.sign}{@octave}" }

// The same key, spelled with a flat if it had a sharp.
pub fn Note.with_flat(self) -> Note {
  if @accidental is not :sharp or not @is_black() { return self }
  Note { ..self, letter: Letter.all[Int(@letter) + 1], accidental: :flat }
}

// Reads a note such as "C4", "f#3" or "B♭4".
pub fn Note.parse(word: Str) -> Note? {
  typed = word.replace("♯", "#").replace("♭", "b").lower_ascii()
  for letter in Letter.all {
    for accidental in Accidental.all {
      rest = typed.strip_prefix("{letter.name}{accidental.typed}") else continue
      number = rest.parse_digits(10) else continue
      return Note { letter, accidental, octave: try Octave.of(number) }
    }
  }

  none
}

// Each hand's range is what its staff can show with three ledger lines.
pub table Hand | label: Str   | lowest: Note                   | highest: Note {
  right        | "Right hand" | Note { letter: :f, octave: 3 } | Note { letter: :c, octave: 6 }
  left         | "Left hand"  | Note { letter: :c, octave: 2 } | Note { letter: :g, octave: 4 }
}

pub fn Hand.can_play(self, note: Note) -> Bool {
  @lowest.pitch() <= note.pitch() <= @highest.pitch()
}

pub const min_notes = 4
pub const max_notes = 24

pub data Melody { hand: Hand, notes: List<Note> }
  where min_notes <= notes.size <= max_notes
    and notes.all(note => hand.can_play(note))
    and not notes[notes.size - 1].has_break_after
    and notes.any(note => note.given is none)

// The position of the first note that's given another finger than the one that's here.
pub fn Melody.first_departure(self, fingers: [Finger]) -> Size? {
  require fingers.size == @notes.size

  for at, note in @notes {
    if not note.allows(fingers[at]) { return at }
  }

  none
}

pub fn Melody.has_given_fingers(self) -> Bool { @notes.any(note => note.given is not none) }

pub fn Melody.without_fingers(self) -> Melody {
  Melody { hand: @hand, notes: @notes.map(note => Note { ..note, given: none }) }
}

// What's wrong with a melody that was typed, in words for the teacher.
pub data Unplayable { reason: Text }

pub const break_sign = "/"

// Typed notes have spaces or commas between them. A break needs neither, and is a word of its own.
pub fn split_notes(text: Str) -> List<Text> {
  text
    .replace(",", " ")
    .replace(break_sign, " {break_sign} ")
    .words()
    .list()
    .map(word => Text(word))
}

// These may end with a break, as a melody does while it's being written.
pub fn read_notes(hand: Hand, text: Str) -> List<Note> {
  var notes = List<Note>()
  for word in split_notes(text) { add_word(edit notes, hand, word) }

  notes
}

// If it fails, the notes are as they were.
pub fn add_word(edit notes: List<Note>, hand: Hand, word: Str) {
  if word == break_sign { add_break(edit notes) } else { notes.push(read_note(hand, word)) }
}

fn add_break(edit notes: List<Note>) {
  if notes.is_empty() {
    fail Unplayable { reason: "A melody can't begin with a break." }
  }

  edit last = notes[notes.size - 1]
  if last.has_break_after {
    fail Unplayable { reason: "Two breaks need a note between them." }
  }

  last.has_break_after = true
}

fn read_note(hand: Hand, word: Str) -> Note {
  (name, finger) = word.cut('-')
  note = Note.parse(name)
    else fail Unplayable { reason: "“{word}” isn't a note. Write notes like C4, F#4 or Bb3." }
  if not hand.can_play(note) {
    range = "{hand.lowest.name()} to {hand.highest.name()}"
    fail Unplayable { reason: "{note.name()} is outside the {hand.name} hand's keys, {range}." }
  }

  digits = finger else return note
  given = read_finger(digits)
    else fail Unplayable { reason: "“{word}” needs a finger from 1 to 5 after its dash." }
  Note { ..note, given }
}

fn read_finger(digits: Str) -> Finger? { Finger.of(try digits.parse_digits(10)) }

pub fn Melody.read(hand: Hand, text: Str) -> Melody {
  notes = read_notes(hand, text)
  if notes.size < min_notes or notes.size > max_notes {
    fail Unplayable {
      reason: "A melody needs {min_notes} to {max_notes} notes, and this has {notes.size}.",
    }
  }

  if notes[notes.size - 1].has_break_after {
    fail Unplayable { reason: "A melody can't end with a break." }
  }

  if notes.all(note => note.given is not none) {
    fail Unplayable { reason: "Leave at least one note without a finger, for pupils to choose." }
  }

  Melody { hand, notes }
}

// The opposite of `read_notes`.
pub fn write_notes(notes: [Note]) -> Text { notes.map(write_note).join(" ") }

fn write_note(note: Note) -> Text {
  var text = "{note.letter.label}{note.accidental.typed}{note.octave}"
  if note.given is some(finger) { text.add("-{finger}") }
  if note.has_break_after { text.add(" {break_sign}") }
  text
}
