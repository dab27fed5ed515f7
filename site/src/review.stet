// One pupil's fingering of a day that's over, beside the easiest for their hand.
import widgets/tabs
import ../../share/costs { Charge, Scored }
import ../../share/music { Melody }
import ../../src/results { Review }
import ./keyboard { MelodyKeyboard }
import ./note_cursor { cursor_in }
import ./piano { Listen }
import ./staff { FingerChip, Staff }
import ./wording

type Version = played | easiest

// `whose` is "Your" or a possessive, such as "Ann's".
pub view ReviewView(melody: Melody, review: Review, whose: Str) {
  var version = if review.played is none { Version.easiest } else { Version.played }
  live first_charged: Int = review.played?.charges.first()?.at else 0
  live cursor = cursor_in(melody.notes, :at(@first_charged))
  live on_keys = if @version is :played and review.played is some(played) {
    played
  } else {
    review.best
  }

  live fingers = @on_keys.fingers.map(finger => some(finger))

  fn show(which: Version, at: Int) {
    @version = which
    @cursor.pick(at)
    Window.scroll_into_view("review-keys")
  }

  <div class="card stack">
    <Legend
      whose={whose}
      has_played={review.played is not none}
      has_given={melody.has_given_fingers()}
    />
    <Staff
      hand={melody.hand}
      notes={melody.notes}
      cursor={@cursor}
      style.--below={if review.played is none { "34px" } else { "90px" }}
    >
      view below(at) {
        <Comparison review={review} at={at} is_given={melody.notes[at].given is not none}/>
      }
    </Staff>
    <tabs.Panel id="versions">
      <figure id="review-keys">
        <MelodyKeyboard notes={melody.notes} at={@cursor.shown} fingers={@fingers}/>
        <figcaption>{wording.move_to(melody.notes, @cursor.shown)}</figcaption>
      </figure>
    </tabs.Panel>
    <div class="row toolbar">
      <Listen cursor={@cursor}/>
      <tabs.Tabs
        id="versions"
        class="end"
        aria-label="Fingering on the keyboard"
        items={Version.all.filter(it => it is :easiest or review.played is not none)}
        selected={@version}
        on.select={@version = value}
      >
        view label(item) {
          if item is :played { "As played" } else { "Easiest" }
        }
      </tabs.Tabs>
    </div>
  </div>
  <div class="columns">
    if review.played is some(played) {
      <Bill
        title="{whose} awkward moves"
        class="played"
        melody={melody}
        scored={played}
        on.show={show(:played, value)}
      />
    }
    <Bill
      title="The easiest fingering"
      class="easiest"
      melody={melody}
      scored={review.best}
      on.show={show(:easiest, value)}
    />
  </div>
}

view Legend(whose: Str, has_played: Bool, has_given: Bool) {
  <p class="legend">
    if has_played {
      <span><span class="dot"></span>"{whose} fingering"</span>
      <span><span class="dot awkward"></span>"An awkward move"</span>
    }
    <span><span class="dot easiest"></span>"Easiest for this hand"</span>
    if has_given { <span><span class="dot given"></span>"A given finger"</span> }
  </p>
}

view Comparison(review: Review, at: Int, is_given: Bool) {
  if review.played is some(played) {
    cost = played.charges.filter(charge => charge.at == at).sum(charge => charge.cost)
    <span class="toll">
      if cost > 0 { "+{cost}" }
    </span>
    <FingerChip
      finger={played.fingers[at]}
      is_given={is_given}
      class="played"
      class.awkward={cost > 0}
    />
  }
  <FingerChip finger={review.best.fingers[at]} is_given={is_given} class="easiest"/>
}

// `on.show` hears the position of the note whose charge was pressed.
pub view Bill(title: Str, melody: Melody, scored: Scored, on.show: Int, ...div) {
  <div class="card stack bill" ...>
    <h2>{title}</h2>
    if scored.charges.is_empty() { <p class="muted">"Not one awkward move."</p> }
    <ul>
      for i, charge in scored.charges key i {
        <li>
          <button class="plain" on.click={on.show(charge.at)}>
            <span>
              <span class="reason">{name_of(charge)}</span>
              <small>{where_charged(charge, melody, scored)}</small>
            </span>
            <span class="cost">"{charge.cost}"</span>
          </button>
        </li>
      }
    </ul>
    <p class="total"><span>"Total"</span><span class="cost">"{scored.total}"</span></p>
  </div>
}

fn name_of(charge: Charge) -> Text {
  match charge.reason {
    :stretch(steps) => "Stretch, {wording.half_steps(steps)} too far"
    :crossing => "Thumb crossing"
    :black_thumb => "Thumb on a black key"
    :lift => "Lift"
    :finger_change => "Finger change"
  }
}

fn where_charged(charge: Charge, melody: Melody, scored: Scored) -> Text {
  (at, notes, fingers) = (charge.at, melody.notes, scored.fingers)
  if charge.reason is :black_thumb { return "Note {at + 1}: {notes[at].name()}" }
  "Note {at + 1}: {notes[at - 1].name()} to {notes[at].name()}, finger {fingers[at - 1]} to {fingers[at]}"
}
