// The staff, keyboard and hand on which a pupil chooses a finger for each note.
import icons { Icon }
import widgets/shortcuts { Command }
import ../../share/music { Melody }
import ../../share/reach { Finger }
import ../../src/days { OwnEntry }
import ./finger_picker { FingerPicker }
import ./keyboard { Keyboard }
import ./layout { PageProp }
import ./piano { Listen, place_in }
import ./staff { FingerChip, SlidingStaff, Staff }
import ./wording

type Shortcut = choose(Finger) | back | forward | clear

const commands: List<Command<Shortcut>> = [
  Command { id: :choose(1), label: "Thumb", keys: "1" },
  Command { id: :choose(2), label: "Finger 2", keys: "2" },
  Command { id: :choose(3), label: "Finger 3", keys: "3" },
  Command { id: :choose(4), label: "Finger 4", keys: "4" },
  Command { id: :choose(5), label: "Finger 5", keys: "5" },
  Command { id: :back, label: "Previous note", keys: "left" },
  Command { id: :forward, label: "Next note", keys: "right" },
  Command { id: :clear, label: "Rub out", keys: "backspace" },
]

pub fn starting_fingers(melody: Melody, entry: OwnEntry?) -> List<Finger?> {
  if entry is some(saved) { return saved.fingers.map(finger => some(finger)) }
  melody.notes.map(note => note.given)
}

// These find the nearest note whose finger is the pupil's to choose.
fn free_from(melody: Melody, at: Int) -> Int? {
  at + (try melody.notes[at..].find_where(note => note.given is none))
}

fn free_before(melody: Melody, at: Int) -> Int? {
  Int(try melody.notes[..at].find_last_where(note => note.given is none))
}

fn first_free(melody: Melody) -> Int {
  free_from(melody, 0) else panic("a melody leaves a finger to choose")
}

// `on.set` hears a note's position and its new finger, which is none if it was rubbed out. The keys
// also work from the children, which go below.
pub view Chooser(
  melody: Melody,
  fingers: List<Finger?>,
  place: place_in,
  on.set: (Int, Finger?),
  toolbar: view(),
  children: view(),
) {
  var listener = shortcuts.Listener()
  live at = place.picked else first_free(melody)
  live shown = place.sounding else @at
  live ends = keyboard.ends_around(melody.notes)

  // Only Listen and typing scroll the page. A tap mustn't, or the next one would miss.
  task show_sounding_note {
    restart on place.sounding

    if place.sounding is some(position) { Window.scroll_into_view("note-{position}") }
  }

  fn run(shortcut: Shortcut) {
    place.stop()
    match shortcut {
      :choose(finger) => {
        position = free_from(melody, @at) else return
        on.set((position, some(finger)))
        piano.sound(melody.notes[position])
        place.pick(free_from(melody, position + 1) else position)
      }
      :back => place.pick(max(@at - 1, 0))
      :forward => place.pick(min(@at + 1, melody.notes.size - 1))
      :clear => {
        if fingers[@at] is none or melody.notes[@at].given is not none {
          place.pick(free_before(melody, @at) else return)
        }

        on.set((@at, none))
      }
    }
  }

  <div
    class="stack play"
    tabindex="-1"
    on.keydown={
      run(@listener.press(event, commands) else return)
      Window.scroll_into_view("note-{@at}")
    }
  >
    <div class="card stack chooser">
      <SlidingStaff notes={melody.notes} shown={@shown}>
        <Staff
          hand={melody.hand}
          notes={melody.notes}
          selected={@shown}
          class="one-line-if-small"
          tabindex="-1"
          autofocus
          style.--below="34px"
          on.select={place.pick(value)}
        >
          view below(position) {
            <FingerChip
              finger={fingers.get(position) else none}
              is_given={melody.notes.get(position)?.given is not none}
            />
          }
        </Staff>
      </SlidingStaff>
      <div class="instrument">
        <figure>
          <Keyboard
            low={@ends.0}
            high={@ends.1}
            marks={keyboard.marks_for(melody.notes, @shown, fingers)}
          />
          <figcaption>{wording.move_to(melody.notes, @shown)}</figcaption>
        </figure>
        <FingerPicker hand={melody.hand} chosen={fingers[@shown]} on.pick={run(:choose(value))}/>
      </div>
      <div class="row toolbar">
        <Listen place={place}/>
        <button class="ghost" on.click={run(:clear)}><Icon name={icons.eraser}/>"Rub out"</button>
        toolbar()
      </div>
    </div>
    children()
    <PageProp/>
  </div>
}
