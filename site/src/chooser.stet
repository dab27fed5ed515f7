// The staff, keyboard and hand on which a pupil chooses a finger for each note. steady.css lays
// them out in a small window.
import icons { Icon }
import widgets/shortcuts { Command }
import ../../share/music { Melody }
import ../../share/reach { Finger }
import ./finger_picker { FingerPicker }
import ./keyboard { MelodyKeyboard }
import ./note_cursor { cursor_in }
import ./piano { Listen }
import ./staff { FingerChip }
import ./steady { ScrollSpacer, SlidingStaff }
import ./wording

type Shortcut = choose(Finger) | back | forward | clear

const commands: List<Command<Shortcut>> = [
  Command { id: :choose(1), label: "Thumb", keys: "1" },
  Command { id: :choose(2), label: "Finger 2", keys: "2" },
  Command { id: :choose(3), label: "Finger 3", keys: "3" },
  Command { id: :choose(4), label: "Finger 4", keys: "4" },
  Command { id: :choose(5), label: "Finger 5", keys: "5" },
  Command { id: :back, label: "Previous note", keys: "left" },
  Command { id: :forward, label: "Next note", keys: "right" },
  Command { id: :clear, label: "Rub out", keys: "backspace" },
]

// These find the nearest note whose finger is the pupil's to choose.
fn free_from(melody: Melody, at: Int) -> Int? {
  at + (try melody.notes[at..].find_where(note => note.given is none))
}

fn free_before(melody: Melody, at: Int) -> Int? {
  Int(try melody.notes[..at].find_last_where(note => note.given is none))
}

// `on.set` hears a note's position and its new finger, which is none if it was rubbed out. The keys
// also work from the children, which go below.
pub view Chooser(
  melody: Melody,
  fingers: List<Finger?>,
  cursor: cursor_in,
  on.set: (Int, Finger?),
  toolbar: view(),
  children: view(),
) {
  var listener = shortcuts.Listener()

  // Only Listen and typing scroll the page. A tap mustn't, or the next one would miss.
  task show_sounding_note {
    restart on cursor.sounding

    if cursor.sounding is some(position) { Window.scroll_into_view("note-{position}") }
  }

  fn run(shortcut: Shortcut) {
    cursor.stop()
    match shortcut {
      :choose(finger) => {
        position = free_from(melody, cursor.chosen) else return
        on.set((position, some(finger)))
        piano.sound(melody.notes[position])
        cursor.pick(free_from(melody, position + 1) else position)
      }
      :back => cursor.pick(max(cursor.chosen - 1, 0))
      :forward => cursor.pick(min(cursor.chosen + 1, melody.notes.size - 1))
      :clear => {
        if fingers[cursor.chosen] is none or melody.notes[cursor.chosen].given is not none {
          cursor.pick(free_before(melody, cursor.chosen) else return)
        }

        on.set((cursor.chosen, none))
      }
    }
  }

  <div
    class="stack play"
    tabindex="-1"
    on.keydown={
      run(@listener.press(event, commands) else return)
      Window.scroll_into_view("note-{cursor.chosen}")
    }
  >
    <div class="card stack chooser">
      <SlidingStaff
        hand={melody.hand}
        notes={melody.notes}
        cursor={cursor}
        may_wrap={true}
        tabindex="-1"
        autofocus
      >
        view below(position) {
          <FingerChip
            finger={fingers.get(position) else none}
            is_given={melody.notes.get(position)?.given is not none}
          />
        }
      </SlidingStaff>
      <div class="instrument">
        <figure>
          <MelodyKeyboard notes={melody.notes} at={cursor.shown} fingers={fingers}/>
          <figcaption>{wording.move_to(melody.notes, cursor.shown)}</figcaption>
        </figure>
        <FingerPicker
          hand={melody.hand}
          chosen={fingers[cursor.shown]}
          on.pick={run(:choose(value))}
        />
      </div>
      <div class="row toolbar">
        <Listen cursor={cursor}/>
        <button class="ghost" on.click={run(:clear)}><Icon name={icons.eraser}/>"Rub out"</button>
        toolbar()
      </div>
    </div>
    children()
    <ScrollSpacer/>
  </div>
}
