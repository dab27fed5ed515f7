// Where a pupil chooses a finger for each note, and hands the result in.
import calls
import time { Date }
import ../../share/music { Melody }
import ../../share/reach { Finger, Reach }
import ../../src/days { OwnEntry, Shown }
import ../../src/entries { Terms }
import ./chooser { Chooser }
import ./fingering
import ./note_cursor { cursor_in }
import ./price_list { PriceList, ReachList }

data Unsent { melody: Melody, fingers: List<Finger?> }

// This is outside the view, so that a look at another screen doesn't lose it. It goes by day,
// since two can be open after a change of time zone.
var unsent = Map<Date, Unsent>()

fn fingers_to_show(date: Date, melody: Melody, entry: OwnEntry?) -> List<Finger?> {
  if @unsent.get(date) is some(work) and work.melody == melody { return work.fingers }
  fingering.starting_from(melody, entry)
}

pub view Play(date: Date, is_today: Bool, puzzle: Shown, reach: Reach, entry: OwnEntry?) {
  live cursor = cursor_in(puzzle.melody.notes, :first_free)
  live fingers = fingers_to_show(date, puzzle.melody, entry)

  fn set_finger(position: Int, finger: Finger?) {
    var changed = copy @fingers
    changed[position] = finger
    @unsent[date] = Unsent { melody: puzzle.melody, fingers: changed }
  }

  <Chooser
    melody={puzzle.melody}
    fingers={@fingers}
    cursor={@cursor}
    on.set={set_finger(value.0, value.1)}
  >
    view toolbar() {
      // A change to the terms stops the next press, unless the status line has already told of it.
      <HandIn
        date={date}
        puzzle={puzzle}
        reach={reach}
        entry={entry}
        fingers={@fingers}
        key={entry is some(saved) and saved.reach != reach}
      />
    }
    <Hints date={date} is_today={is_today} puzzle={puzzle} reach={reach}/>
  </Chooser>
}

view HandIn(date: Date, puzzle: Shown, reach: Reach, entry: OwnEntry?, fingers: List<Finger?>) {
  live completed = fingering.completed(fingers)

  // While an entry is on its way, `entry` is the one that it replaces.
  live is_saved = entry is some(saved) and saved.fingers == @completed and saved.reach == reach and not hand_in.running
  live unchanged = Unsent {
    melody: puzzle.melody,
    fingers: fingering.starting_from(puzzle.melody, entry),
  }

  live decision = calls.deciding_on(Terms {
    melody: puzzle.melody,
    costs: puzzle.costs,
    reach,
    earlier: entry?.fingers,
  })

  action hand_in() {
    skip if running

    chosen = @completed else return
    sent = copy fingers
    await Server.entries.hand_in(date, @decision.seen, chosen)

    // They may have changed a finger while it was on its way.
    if @unsent.get(date)?.fingers == sent { _ = @unsent.swap_remove(date) }
  }

  // Fingers that match the entry aren't changes. If they were kept, they'd hide a newer one.
  task forget_what_matches {
    run while @unsent.get(date) == @unchanged and not hand_in.running

    _ = @unsent.swap_remove(date)
  }

  <div class="row end">
    <p role="status" class.success={@is_saved}>
      if @is_saved {
        "Handed in. You can change it until the day ends."
      } else if @completed is none {
        {fingering.notes_to_go(fingers)}
      } else if entry is some(earlier) and earlier.fingers == @completed and earlier.reach != reach {
        "Your reach has been measured again. Hand in to be scored with the new one."
      } else if entry is not none {
        "Your changes aren't handed in yet."
      } else {
        "Ready to hand in."
      }
    </p>
    <button class="primary" disabled={@completed is none or @is_saved} on.click={hand_in()}>
      "Hand in"
    </button>
  </div>
}

view Hints(date: Date, is_today: Bool, puzzle: Shown, reach: Reach) {
  live count = Server.entries.count(date)

  <div class="columns">
    <div class="card stack">
      <h2>"How to play"</h2>
      <p>
        "Choose a finger for each note, so that the melody costs your hand as little as it can. Tap the hand, or type 1 to 5 and move with the arrow keys."
      </p>
      if puzzle.melody.has_given_fingers() {
        <p>"A finger in a square is given by your teacher, and can't be changed."</p>
      }
      if puzzle.melody.notes.any(note => note.has_break_after) {
        <p>"Two slanted strokes mark a break. Your hand moves across it for free."</p>
      }
      <p>
        "When the day ends, you'll see your awkward moves and the easiest fingering for your reach. Until then, nobody can see your entry."
      </p>
      if @count is some(so_far) and so_far > 0 {
        <p class="muted">"{so_far.with_noun("pupil has", "pupils have")} handed in so far."</p>
      }
    </div>
    <div class="card stack">
      <h2>
        if is_today { "Today's costs" } else { "This day's costs" }
      </h2>
      <PriceList costs={puzzle.costs}/>
    </div>
    <div class="card stack"><h2>"Your reach"</h2><ReachList reach={reach}/></div>
  </div>
}
