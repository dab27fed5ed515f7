// The sound of a note, and playing a melody through.
import browser
import icons { Icon }
import ../../share/music { Note }

pub var is_muted = false

// A browser allows sound only after a click or a key press, so this is made for the first note.
var audio: AudioContext? = none

pub fn sound(note: Note) {
  if @is_muted { return }
  if @audio is none and window.supports("AudioContext") { @audio = AudioContext() }
  context = @audio else return
  now = context.current_time
  frequency = 440.0 * 2.0.pow(F64(note.pitch() - 69) / 12.0)
  tone = OscillatorNode(context, frequency: frequency, type: :triangle)
  volume = GainNode(context)
  volume.gain.set_value_at_time(0.0, now)
  volume.gain.linear_ramp_to_value_at_time(0.3, now + 0.01)
  volume.gain.exponential_ramp_to_value_at_time(0.001, now + 1.2)
  tone.connect(volume)
  volume.connect(context.destination)
  tone.start(now)
  tone.stop(now + 1.2)
}

const beat = 450ms

// A screen's place in a melody. The note that was picked is kept apart from the one that's
// sounding, so that Listen can't change it. Act on `picked`, and draw `sounding` if there is one.
pub helper place_in(notes: List<Note>) {
  var choice: Int? = none
  var position: Int? = none
  pub live picked = @choice
  pub live sounding: Int? = if @position is some(at) and at < notes.size { at } else { none }
  pub live can_listen = not notes.is_empty()

  action play() {
    skip if running

    for at, note in copy notes {
      @position = at
      sound(note)
      await sleep(beat)
      if note.has_break_after { await sleep(beat) }
    }

    @position = none
  }

  task stop_for_other_notes {
    restart on notes

    stop()
  }

  pub fn listen() { play() }

  pub fn stop() {
    play.stop()
    @position = none
  }

  pub fn pick(at: Int?) {
    stop()
    @choice = at
  }
}

pub view Listen(place: place_in) {
  live is_playing = place.sounding is not none

  <div class="row">
    <button
      type="button"
      disabled={not place.can_listen}
      on.click={if @is_playing { place.stop() } else { place.listen() }}
    >
      if @is_playing {
        <Icon name={icons.square}/>"Stop"
      } else {
        <Icon name={icons.play}/>"Listen"
      }
    </button>
    <button
      type="button"
      class="ghost icon"
      aria-label="Mute"
      aria-pressed={@is_muted}
      on.click={@is_muted = not @is_muted}
    >
      if @is_muted { <Icon name={icons.volume_x}/> } else { <Icon name={icons.volume_2}/> }
    </button>
  </div>
}
