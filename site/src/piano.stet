// The sound of a note, and playing a melody through.
import browser
import icons { Icon }
import ../../share/music { Note }

pub var is_muted = false

// A browser allows sound only after a click or a key press, so this is made for the first note.
var audio: AudioContext? = none

pub fn sound(note: Note) {
  if @is_muted { return }
  if @audio is none and window.supports("AudioContext") { @audio = AudioContext() }
  context = @audio else return
  now = context.current_time
  frequency = 440.0 * 2.0.pow(F64(note.pitch() - 69) / 12.0)
  tone = OscillatorNode(context, frequency: frequency, type: :triangle)
  volume = GainNode(context)
  volume.gain.set_value_at_time(0.0, now)
  volume.gain.linear_ramp_to_value_at_time(0.3, now + 0.01)
  volume.gain.exponential_ramp_to_value_at_time(0.001, now + 1.2)
  tone.connect(volume)
  volume.connect(context.destination)
  tone.start(now)
  tone.stop(now + 1.2)
}

const beat = 450ms

// `on.note` hears the position of each note as it's played.
pub view Listen(notes: List<Note>, on.note: Int) {
  action play() {
    skip if running

    for at, note in copy notes {
      await on.note(at)
      sound(note)
      await sleep(beat)
      if note.has_break_after { await sleep(beat) }
    }
  }

  <div class="row">
    <button
      type="button"
      disabled={notes.is_empty()}
      on.click={if play.running { play.stop() } else { play() }}
    >
      if play.running {
        <Icon name={icons.square}/>"Stop"
      } else {
        <Icon name={icons.play}/>"Listen"
      }
    </button>
    <button
      type="button"
      class="ghost icon"
      aria-label="Mute"
      aria-pressed={@is_muted}
      on.click={@is_muted = not @is_muted}
    >
      if @is_muted { <Icon name={icons.volume_x}/> } else { <Icon name={icons.volume_2}/> }
    </button>
  </div>
}
