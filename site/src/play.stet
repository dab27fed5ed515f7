// Where a pupil chooses a finger for each note, and hands the result in.
import calls
import icons { Icon }
import time { Date }
import widgets/shortcuts { Command }
import ../../share/music { Melody }
import ../../share/reach { Finger, Reach }
import ../../src/days { OwnEntry, Shown }
import ../../src/entries { Terms }
import ./finger_picker { FingerPicker }
import ./keyboard { Keyboard }
import ./piano { Listen }
import ./price_list { PriceList, ReachList }
import ./staff { FingerChip, Staff }
import ./wording

data Unsent { melody: Melody, fingers: List<Finger?> }

// This is outside the view, so that a look at another screen doesn't lose it. It goes by day,
// since two can be open after a change of time zone.
var unsent = Map<Date, Unsent>()

type Shortcut = choose(Finger) | back | forward | clear

const commands: List<Command<Shortcut>> = [
  Command { id: :choose(1), label: "Thumb", keys: "1" },
  Command { id: :choose(2), label: "Finger 2", keys: "2" },
  Command { id: :choose(3), label: "Finger 3", keys: "3" },
  Command { id: :choose(4), label: "Finger 4", keys: "4" },
  Command { id: :choose(5), label: "Finger 5", keys: "5" },
  Command { id: :back, label: "Previous note", keys: "left" },
  Command { id: :forward, label: "Next note", keys: "right" },
  Command { id: :clear, label: "Rub out", keys: "backspace" },
]

fn fingers_to_show(date: Date, melody: Melody, entry: OwnEntry?) -> List<Finger?> {
  if @unsent.get(date) is some(work) and work.melody == melody { return work.fingers }
  if entry is some(saved) { return saved.fingers.map(finger => some(finger)) }
  melody.notes.map(note => note.given)
}

// These find the nearest note whose finger is the pupil's to choose.
fn free_from(melody: Melody, at: Int) -> Int? {
  at + (try melody.notes[at..].find_where(note => note.given is none))
}

fn free_before(melody: Melody, at: Int) -> Int? {
  Int(try melody.notes[..at].find_last_where(note => note.given is none))
}

pub view Play(date: Date, puzzle: Shown, reach: Reach, entry: OwnEntry?) {
  var selected = free_from(puzzle.melody, 0) else panic("a melody leaves a finger to choose")
  var listener = shortcuts.Listener()
  live melody = puzzle.melody
  live fingers = fingers_to_show(date, @melody, entry)
  live at = min(@selected, @melody.notes.size - 1)
  live ends = keyboard.ends_around(@melody.notes)

  task keep_note_in_view {
    restart on @at

    Window.scroll_into_view("note-{@at}")
  }

  fn set_finger(position: Int, finger: Finger?) {
    var changed = copy @fingers
    changed[position] = finger
    @unsent[date] = Unsent { melody: @melody, fingers: changed }
  }

  fn run(shortcut: Shortcut) {
    match shortcut {
      :choose(finger) => {
        position = free_from(@melody, @at) else return
        set_finger(position, finger)
        piano.sound(@melody.notes[position])
        @selected = free_from(@melody, position + 1) else position
      }
      :back => @selected = max(@at - 1, 0)
      :forward => @selected = @at + 1
      :clear => {
        if @fingers[@at] is none or @melody.notes[@at].given is not none {
          @selected = free_before(@melody, @at) else return
        }

        set_finger(@at, none)
      }
    }
  }

  <div
    class="stack play"
    tabindex="-1"
    on.keydown={if @listener.press(event, commands) is some(shortcut) { run(shortcut) }}
  >
    <div class="card stack">
      <div class="scrolls">
        <Staff
          hand={@melody.hand}
          notes={@melody.notes}
          selected={@at}
          class="one-line"
          tabindex="-1"
          autofocus
          style.--below="34px"
          on.select={@selected = value}
        >
          view below(position) {
            <FingerChip
              finger={@fingers.get(position) else none}
              is_given={@melody.notes.get(position)?.given is not none}
            />
          }
        </Staff>
      </div>
      <div class="instrument">
        <figure>
          <Keyboard
            low={@ends.0}
            high={@ends.1}
            marks={keyboard.marks_for(@melody.notes, @at, @fingers)}
          />
          <figcaption>{wording.move_to(@melody.notes, @at)}</figcaption>
        </figure>
        <FingerPicker hand={@melody.hand} chosen={@fingers[@at]} on.pick={run(:choose(value))}/>
      </div>
      <div class="row toolbar">
        <Listen notes={@melody.notes} on.note={@selected = value}/>
        <button class="ghost" on.click={run(:clear)}><Icon name={icons.eraser}/>"Rub out"</button>

        // A change to the terms stops the next press, unless the status line has already told of
        // it.
        <HandIn
          date={date}
          puzzle={puzzle}
          reach={reach}
          entry={entry}
          fingers={@fingers}
          key={entry is some(saved) and saved.reach != reach}
        />
      </div>
    </div>
    <Hints date={date} puzzle={puzzle} reach={reach}/>
  </div>
}

view HandIn(date: Date, puzzle: Shown, reach: Reach, entry: OwnEntry?, fingers: List<Finger?>) {
  live chosen = fingers.filter_map(finger => finger)
  live missing = fingers.size - @chosen.size
  live is_saved = entry == OwnEntry { fingers: @chosen, reach }
  live decision = calls.deciding_on(Terms {
    melody: puzzle.melody,
    costs: puzzle.costs,
    reach,
    earlier: entry?.fingers,
  })

  action hand_in() {
    skip if running

    sent = copy fingers
    await Server.entries.hand_in(date, @decision.seen, @chosen)

    // They may have changed a finger while it was on its way.
    if @unsent.get(date)?.fingers == sent { _ = @unsent.swap_remove(date) }
  }

  <div class="row end">
    <p role="status" class.success={@is_saved}>
      if @is_saved {
        "Handed in. You can change it until the day ends."
      } else if @missing > 0 {
        "{@missing.with_noun("note", "notes")} to go."
      } else if entry is some(earlier) and earlier.fingers == @chosen {
        "Your reach has been measured again. Hand in to be scored with the new one."
      } else if entry is not none {
        "Your changes aren't handed in yet."
      } else {
        "Ready to hand in."
      }
    </p>
    <button class="primary" disabled={@missing > 0 or @is_saved} on.click={hand_in()}>
      "Hand in"
    </button>
  </div>
}

view Hints(date: Date, puzzle: Shown, reach: Reach) {
  live count = Server.entries.count(date)

  <div class="columns">
    <div class="card stack">
      <h2>"How to play"</h2>
      <p>
        "Choose a finger for each note, so that the melody costs your hand as little as it can. Tap the hand, or type 1 to 5 and move with the arrow keys."
      </p>
      if puzzle.melody.has_given_fingers() {
        <p>"A finger in a square is given by your teacher, and can't be changed."</p>
      }
      if puzzle.melody.notes.any(note => note.has_break_after) {
        <p>"Two slanted strokes mark a break. Your hand moves across it for free."</p>
      }
      <p>
        "When the day ends, you'll see your awkward moves and the easiest fingering for your reach. Until then, nobody can see your entry."
      </p>
      if @count is some(so_far) and so_far > 0 {
        <p class="muted">"{so_far.with_noun("pupil has", "pupils have")} handed in so far."</p>
      }
    </div>
    <div class="card stack"><h2>"Today's costs"</h2><PriceList costs={puzzle.costs}/></div>
    <div class="card stack"><h2>"Your reach"</h2><ReachList reach={reach}/></div>
  </div>
}
