// A hand, seen from above, whose fingers are buttons.
import ../../share/music { Hand }
import ../../share/reach { Finger }

pub view FingerPicker(hand: Hand, chosen: Finger?, on.pick: Finger) {
  <div class="hand {hand.name}" role="group" aria-label="Choose a finger">
    for finger in 1..=5 {
      <button
        type="button"
        class="plain finger finger-{finger}"
        aria-label="Finger {finger}"
        aria-pressed={chosen == finger}
        on.click={on.pick(Finger(finger))}
      >
        "{finger}"
      </button>
    }
    <span class="palm">{hand.label}</span>
  </div>
}
