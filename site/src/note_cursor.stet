// Which note of a melody a screen is on, and playing the melody through.
import ../../share/music { Note }
import ./piano

// The note that's chosen until one is picked.
pub type Start =
  | at(Int)
  | first_free  // the first that has no given finger
  | last        // also if the one that was picked has been removed
  | nowhere

// No note has this position, so none is lit.
const no_note = -1

fn chosen_note(notes: [Note], start: Start, picked: Int?) -> Int {
  match start {
    :at(position) => picked else position
    :first_free => picked else first_free(notes)
    :last => min(picked else notes.size, notes.size - 1)
    :nowhere => picked else no_note
  }
}

fn first_free(notes: [Note]) -> Int {
  notes.find_where(note => note.given is none) else panic("a melody leaves a finger to choose")
}

const beat = 450ms

// Act on `chosen`, and draw `shown`. They differ only while Listen plays, which therefore can't
// change the note that gets a finger or a break.
pub helper cursor_in(notes: List<Note>, start: Start) {
  var picked: Int? = none
  var playing: Int? = none
  pub live chosen = chosen_note(notes, start, @picked)
  pub live sounding: Int? = if @playing is some(at) and at < notes.size { at } else { none }
  pub live shown = @sounding else @chosen
  pub live can_listen = not notes.is_empty()

  action play() {
    skip if running

    for at, note in copy notes {
      @playing = at
      piano.sound(note)
      await sleep(beat)
      if note.has_break_after { await sleep(beat) }
    }

    @playing = none
  }

  task stop_for_other_notes {
    restart on notes

    stop()
  }

  pub fn listen() { play() }

  pub fn stop() {
    play.stop()
    @playing = none
  }

  // With none, it goes back to its start.
  pub fn pick(at: Int?) {
    stop()
    @picked = at
  }
}

test "only the last note stands in for a picked one that has gone" {
  notes = music.read_notes(:right, "C4-1 D4 E4 F4")
  starts: List<Start> = [:at(2), :first_free, :last, :nowhere]
  expect starts.map(start => chosen_note(notes, start, none)) == [2, 1, 3, no_note]
  expect starts.map(start => chosen_note(notes, start, 0)) == [0, 0, 0, 0]
  expect starts.map(start => chosen_note(notes, start, 7)) == [7, 7, 3, 7]
  expect chosen_note([], :last, none) == no_note
}
