// A melody on a staff. Each note is a button, and they wrap unless it's a SlidingStaff.
import ../../share/music { Accidental, Hand, Note }
import ../../share/reach { Finger }
import ./note_cursor { cursor_in }

// `below` draws what goes under the note at a position, which by default is its given finger.
pub view Staff(
  hand: Hand,
  notes: [Note],
  cursor: cursor_in,
  below: view(Int) = view(at) { <GivenFinger notes={notes} at={at}/> },
  ...div,
) {
  <div class="staff {hand.name}" role="group" aria-label="Melody" ...>
    for at, note in notes key at {
      <button
        type="button"
        id="note-{at}"
        class="plain note"
        aria-label="Note {at + 1}, {note.name()}"
        aria-describedby="below-{at}"
        aria-current={if cursor.shown == at { "true" }}
        on.click={cursor.pick(at)}
      >
        <NoteGlyph height={height_on_staff(hand, note)} sign={sign_before(notes, at)}/>
        <span class="note-name">{note.name()}</span>
        <span class="below" id="below-{at}">below(at)</span>
      </button>
      if note.has_break_after { <BreakGlyph/> }
    }
  </div>
}

pub view GivenFinger(notes: [Note], at: Int) {
  if notes.get(at)?.given is some(finger) { <FingerChip finger={finger} is_given={true}/> }
}

// A finger's number, to go under a note.
pub view FingerChip(finger: Finger?, is_given: Bool, ...span) {
  <span
    class="finger-chip"
    class.chosen={finger is not none and not is_given}
    class.given={is_given}
    role={if is_given { "img" }}
    aria-label={if is_given and finger is some(number) { "Given finger {number}" }}
    ...
  >
    if finger is some(number) { "{number}" }
  </span>
}

// The staff's own lines are the background, in staff.css. They're 10 apart, around y = 60.
view NoteGlyph(height: Int, sign: Str) {
  live y = 60 - 5 * height

  <svg viewBox="0 0 48 120" aria-hidden="true">
    for line in ledger_lines(height) {
      <line class="ledger" x1="15" x2="35" y1="{60 - 5 * line}" y2="{60 - 5 * line}"/>
    }
    <text x="15" y="{@y + 5}">{sign}</text>
    <ellipse cx="25" cy="{@y}" rx="6.4" ry="4.5" transform="rotate(-20 25 {@y})"/>
    if height < 0 {
      <line x1="30.6" x2="30.6" y1="{@y - 2}" y2="{min(@y - 34, 60)}"/>
    } else {
      <line x1="19.4" x2="19.4" y1="{@y + 2}" y2="{max(@y + 34, 60)}"/>
    }
  </svg>
}

// The two strokes that a book draws through the top line, where the music stops for a moment.
view BreakGlyph() {
  <span class="break" role="img" aria-label="Break">
    <svg viewBox="0 0 48 120" aria-hidden="true">
      <line x1="15" y1="52" x2="26" y2="29"/>
      <line x1="22" y1="52" x2="33" y2="29"/>
    </svg>
  </span>
}

// Counts lines and spaces up from the staff's middle line.
fn height_on_staff(hand: Hand, note: Note) -> Int {
  middle = match hand {
    :right => Note { letter: :b, octave: 4 }
    :left => Note { letter: :d, octave: 3 }
  }

  note.degree() - middle.degree()
}

fn ledger_lines(height: Int) -> List<Int> {
  var lines = List<Int>()
  for line in 6..=height.abs() by 2 {
    lines.push(if height < 0 { -line } else { line })
  }

  lines
}

// There are no bar lines, so every sharp and flat is written, and a natural cancels the last one.
fn sign_before(notes: [Note], at: Size) -> Text {
  note = notes[at]
  if note.accidental is not :natural { return note.accidental.sign }
  earlier = notes[..at].last_where(other => other.degree() == note.degree()) else return ""
  if earlier.accidental is :natural { "" } else { "♮" }
}
