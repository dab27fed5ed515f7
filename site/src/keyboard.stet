// A stretch of piano keyboard. Its keys sound when they're pressed, and some can be shaded.
import ../../share/music { Letter, Note, Octave }
import ../../share/reach { Finger }
import ./piano

pub type Emphasis = used | previous | current

// `label` is drawn on the key. If a key has several shades, the last one wins.
pub data Shade { pitch: Int, emphasis: Emphasis, label: Text = "" }

// `offset` counts white keys from the left edge to the key's middle.
data Key { note: Note, offset: F64 }

// `low` and `high` are the degrees of the white keys at each end.
pub view Keyboard(low: Int, high: Int, shades: [Shade], on.press: Note, ...div) {
  live white_width = 100.0 / F64(high - low + 1)

  <div
    class="keyboard"
    role="group"
    aria-label="Keyboard"
    style.max-width="{(high - low + 1) * 60}px"
    ...
  >
    for Key { note, offset } in keys_between(low, high) key note.pitch() {
      shade = shades.last_where(it => it.pitch == note.pitch())
      width = if note.is_black() { @white_width * 0.62 } else { @white_width }
      <button
        type="button"
        tabindex="-1"
        class="plain key"
        class.black={note.is_black()}
        class.used={shade?.emphasis == :used}
        class.previous={shade?.emphasis == :previous}
        class.current={shade?.emphasis == :current}
        aria-label="Key {note.name()}"
        style.left="{offset * @white_width - width / 2.0}%"
        style.width="{width}%"
        on.click={
          piano.sound(note)
          on.press(note)
        }
      >
        if shade is some(it) and not it.label.is_empty() {
          <span class="key-label">{it.label}</span>
        }
        if not note.is_black() {
          <span class="key-name">
            if note.letter is :c { {note.name()} } else { {note.letter.label} }
          </span>
        }
      </button>
    }
  </div>
}

// The keys around a melody, shaded as `shades_for` says.
pub view MelodyKeyboard(notes: [Note], at: Int, fingers: [Finger?] = []) {
  live ends = ends_around(notes)

  <Keyboard low={@ends.0} high={@ends.1} shades={shades_for(notes, at, fingers)}/>
}

// Shades each key of a melody, and picks out the note at `at` and the one before it. `fingers` has
// what to write on those two, by position.
pub fn shades_for(notes: [Note], at: Int, fingers: [Finger?] = []) -> List<Shade> {
  var shades = notes.map(note => Shade { pitch: note.pitch(), emphasis: :used })
  for (position, emphasis) in [(at - 1, Emphasis.previous), (at, Emphasis.current)] {
    note = notes.get(position) else continue
    label = if fingers.get(position) is some(some(finger)) { "{finger}" } else { "" }
    shades.push(Shade { pitch: note.pitch(), emphasis, label })
  }

  shades
}

// The ends of a keyboard that has all of these notes, and a little room on each side.
fn ends_around(notes: [Note]) -> (Int, Int) {
  degrees = notes.map(note => note.degree())
  (low, high) = (degrees.min() else panic("no notes"), degrees.max() else panic("no notes"))
  room = max(1, (12 - (high - low)) / 2)
  (low - room, high + room)
}

fn keys_between(low: Int, high: Int) -> List<Key> {
  var keys = List<Key>()
  for degree in low..=high {
    white = Note { letter: Letter.all[degree % 7], octave: Octave(degree / 7) }
    keys.push(Key { note: white, offset: F64(degree - low) + 0.5 })
    sharp = Note { ..white, accidental: :sharp }
    if sharp.is_black() and degree < high {
      keys.push(Key { note: sharp, offset: F64(degree - low + 1) })
    }
  }

  keys
}

test "the black keys are between the right white ones" {
  keys = keys_between(26, 31)
  expect keys.map(it => it.note.name()) == ["A3", "A♯3", "B3", "C4", "C♯4", "D4", "D♯4", "E4", "F4"]
  expect keys.map(it => it.offset) == [0.5, 1.0, 1.5, 2.5, 3.0, 3.5, 4.0, 4.5, 5.5]
}

test "the keyboard has every note's key, however it's spelled" {
  notes = music.read_notes(:right, each("Gb3 C4 A#5", "Cb4 B#5", "E4"))
  (low, high) = ends_around(notes)
  keys = keys_between(low, high)
  expect notes.all(note => keys.any(it => it.note.pitch() == note.pitch()))
}
