// The fingers on a pupil's puzzle, which are their entry unless they've changed it since.
//
// Changes are kept from the first one, and last through a look at other screens. They're dropped:
// - when they've been handed in, unless a finger changed while they were on their way;
// - when they match the entry, however they came to;
// - when the page is reloaded.
// They only show with the melody that they were chosen for.
import calls { Seen }
import time { Date }
import ../../share/music { Melody }
import ../../share/reach { Finger }
import ../../src/days { OwnEntry }
import ../../src/entries { Terms }
import ./fingering

data Changes { melody: Melody, fingers: List<Finger?> }

// This is outside the helper, which goes with its screen. It's by day, since two can be open after
// a change of time zone.
var kept = Map<Date, Changes>()

pub helper unsent_for(date: Date, melody: Melody, entry: OwnEntry?) {
  live unchanged = fingering.starting_from(melody, entry)

  live changed: List<Finger?>? = if @kept.get(date) is some(it) and it.melody == melody {
    it.fingers
  } else {
    none
  }

  pub live fingers = @changed else @unchanged
  pub live is_on_its_way = hand_in.running

  pub fn set_finger(position: Int, finger: Finger?) {
    var edited = copy @fingers
    edited[position] = finger
    @kept[date] = Changes { melody, fingers: edited }
  }

  pub action hand_in(seen: Seen<Terms>) {
    skip if running

    sent = copy @fingers
    chosen = fingering.completed(sent) else return
    await Server.entries.hand_in(date, seen, chosen)
    if @kept.get(date)?.fingers == sent { drop() }
  }

  // If these were kept, they'd hide a newer entry from another device. This waits while an entry
  // is on its way, since `entry` is then the one that it replaces.
  task drop_what_matches {
    run while @changed == @unchanged and not @is_on_its_way

    drop()
  }

  fn drop() { _ = @kept.swap_remove(date) }
}
