// Where a pupil chooses a finger for each note, and hands the result in.
import calls
import time { Date }
import ../../share/reach { Finger, Reach }
import ../../src/days { OwnEntry, Shown }
import ../../src/entries { Terms }
import ./chooser { Chooser }
import ./fingering
import ./note_cursor { cursor_in }
import ./price_list { PriceList, ReachList }
import ./unsent { unsent_for }

pub view Play(date: Date, is_today: Bool, puzzle: Shown, reach: Reach, entry: OwnEntry?) {
  live cursor = cursor_in(puzzle.melody.notes, :first_free)
  live work = unsent_for(date, puzzle.melody, entry)
  live is_remeasured = entry is some(saved) and saved.reach != reach

  <Chooser
    melody={puzzle.melody}
    fingers={@work.fingers}
    cursor={@cursor}
    on.set={@work.set_finger(value.0, value.1)}
  >
    view toolbar() {
      // HandIn stops the first press after the terms change, in case the pupil hasn't noticed. But
      // if their entry has an old reach, its status line has told them. A view starts over when its
      // key changes, so this gives them a new HandIn, which has seen no change and stops nothing.
      <HandIn puzzle={puzzle} reach={reach} entry={entry} work={@work} key={@is_remeasured}/>
    }
    <Hints date={date} is_today={is_today} puzzle={puzzle} reach={reach}/>
  </Chooser>
}

type Progress = unfinished | ready | handed_in | changed | remeasured

fn progress_of(
  fingers: [Finger?],
  entry: OwnEntry?,
  reach: Reach,
  is_on_its_way: Bool,
) -> Progress {
  chosen = fingering.completed(fingers) else return :unfinished
  saved = entry else return :ready
  if saved.fingers != chosen { return :changed }
  if saved.reach != reach { return :remeasured }

  // The entry that's on its way will replace the one that these match.
  if is_on_its_way { :changed } else { :handed_in }
}

view HandIn(puzzle: Shown, reach: Reach, entry: OwnEntry?, work: unsent_for) {
  live progress = progress_of(work.fingers, entry, reach, work.is_on_its_way)
  live decision = calls.deciding_on(Terms {
    melody: puzzle.melody,
    costs: puzzle.costs,
    reach,
    earlier: entry?.fingers,
  })

  <div class="row end">
    <p role="status" class.success={@progress is :handed_in}>
      match @progress {
        :unfinished => "{fingering.notes_to_go(work.fingers)}"
        :ready => "Ready to hand in."
        :handed_in => "Handed in. You can change it until the day ends."
        :changed => "Your changes aren't handed in yet."
        :remeasured => "Your reach has been measured again. Hand in to be scored with the new one."
      }
    </p>
    <button
      class="primary"
      disabled={@progress is :unfinished | :handed_in}
      on.click={work.hand_in(@decision.seen)}
    >
      "Hand in"
    </button>
  </div>
}

view Hints(date: Date, is_today: Bool, puzzle: Shown, reach: Reach) {
  live count = Server.entries.count(date)

  <div class="columns">
    <div class="card stack">
      <h2>"How to play"</h2>
      <p>
        "Choose a finger for each note, so that the melody costs your hand as little as it can. Tap the hand, or type 1 to 5 and move with the arrow keys."
      </p>
      if puzzle.melody.has_given_fingers() {
        <p>"A finger in a square is given by your teacher, and can't be changed."</p>
      }
      if puzzle.melody.notes.any(note => note.has_break_after) {
        <p>"Two slanted strokes mark a break. Your hand moves across it for free."</p>
      }
      <p>
        "When the day ends, you'll see your awkward moves and the easiest fingering for your reach. Until then, nobody can see your entry."
      </p>
      if @count is some(so_far) and so_far > 0 {
        <p class="muted">"{so_far.with_noun("pupil has", "pupils have")} handed in so far."</p>
      }
    </div>
    <div class="card stack">
      <h2>
        if is_today { "Today's costs" } else { "This day's costs" }
      </h2>
      <PriceList costs={puzzle.costs}/>
    </div>
    <div class="card stack"><h2>"Your reach"</h2><ReachList reach={reach}/></div>
  </div>
}
