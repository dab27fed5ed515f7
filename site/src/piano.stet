// The sound of a note, and the buttons that play a melody through and mute it.
import browser
import icons { Icon }
import ../../share/music { Note }
import ./note_cursor { cursor_in }

pub var is_muted = false

// A browser allows sound only after a click or a key press, so this is made for the first note.
var audio: AudioContext? = none

pub fn sound(note: Note) {
  if @is_muted { return }
  if @audio is none and window.supports("AudioContext") { @audio = AudioContext() }
  context = @audio else return
  now = context.current_time
  frequency = 440.0 * 2.0.pow(F64(note.pitch() - 69) / 12.0)
  tone = OscillatorNode(context, frequency: frequency, type: :triangle)
  volume = GainNode(context)
  volume.gain.set_value_at_time(0.0, now)
  volume.gain.linear_ramp_to_value_at_time(0.3, now + 0.01)
  volume.gain.exponential_ramp_to_value_at_time(0.001, now + 1.2)
  tone.connect(volume)
  volume.connect(context.destination)
  tone.start(now)
  tone.stop(now + 1.2)
}

pub view Listen(cursor: cursor_in) {
  live is_playing = cursor.sounding is not none

  <div class="row">
    <button
      type="button"
      disabled={not cursor.can_listen}
      on.click={if @is_playing { cursor.stop() } else { cursor.listen() }}
    >
      if @is_playing {
        <Icon name={icons.square}/>"Stop"
      } else {
        <Icon name={icons.play}/>"Listen"
      }
    </button>
    <button
      type="button"
      class="ghost icon"
      aria-label="Mute"
      aria-pressed={@is_muted}
      on.click={@is_muted = not @is_muted}
    >
      if @is_muted { <Icon name={icons.volume_x}/> } else { <Icon name={icons.volume_2}/> }
    </button>
  </div>
}
