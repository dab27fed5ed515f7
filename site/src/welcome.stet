// What a visitor sees.
import ../../share/music { Note }
import ./keyboard { Keyboard }
import ./sign_in { SignInForm }

const chord: List<Note> = [
  Note { letter: :c, octave: 4 },
  Note { letter: :e, octave: 4 },
  Note { letter: :g, octave: 4 },
]

pub view Welcome() {
  <main class="welcome">
    <div class="stack">
      <p class="eyebrow">"The daily piano puzzle"</p>
      <h1>"Fingerwork"</h1>
      <p class="lead">
        "One short melody a day. Choose a finger for every note, and see how close you came to the easiest fingering for your own hand."
      </p>
      <Keyboard low={28} high={37} shades={chord_shades()}/>
    </div>
    <SignInForm/>
  </main>
}

fn chord_shades() -> List<keyboard.Shade> {
  [0, 1, 2].map(i => keyboard.Shade {
    pitch: chord[i].pitch(),
    emphasis: :current,
    label: "{2 * i + 1}",
  })
}
