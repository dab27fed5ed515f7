// A fingering while it's being chosen, in the puzzle or a try. A note that's still to do has none.
import ../../share/music { Melody }
import ../../share/reach { Finger }
import ../../src/days { OwnEntry }

pub fn starting_from(melody: Melody, entry: OwnEntry?) -> List<Finger?> {
  if entry is some(saved) { return saved.fingers.map(finger => some(finger)) }
  melody.notes.map(note => note.given)
}

// The fingers to send, once every note has one.
pub fn completed(fingers: [Finger?]) -> List<Finger>? {
  if count_missing(fingers) > 0 { return none }
  fingers.filter_map(finger => finger)
}

pub fn notes_to_go(fingers: [Finger?]) -> Text {
  "{count_missing(fingers).with_noun("note", "notes")} to go."
}

fn count_missing(fingers: [Finger?]) -> Int { fingers.count(finger => finger is none) }

test "a fingering is complete once no note is left to go" {
  expect completed([some(1), none, some(3)]) is none
  expect notes_to_go([some(1), none, some(3)]) == "1 note to go."
  expect notes_to_go([none, some(2), none]) == "2 notes to go."
  expect completed([some(1), some(2), some(3)]) == [1, 2, 3]
}
