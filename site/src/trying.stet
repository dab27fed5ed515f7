// Where a pupil tries another fingering of a day that's over. Only the server can score it.
import time { Date }
import ../../share/music { Melody }
import ../../share/reach { Finger }
import ../../src/days { OwnEntry }
import ../../src/tries { Try }
import ./chooser { Chooser }
import ./fingering
import ./layout { BackLink }
import ./note_cursor { cursor_in }
import ./review { Bill }
import ./wording

// `entry` is the pupil's own, and `reviewed` is whose review they came from.
pub view TryView(date: Date, melody: Melody, entry: OwnEntry?, reviewed: Str) {
  var fingers = fingering.starting_from(melody, entry)
  live cursor = cursor_in(melody.notes, :first_free)
  live completed = fingering.completed(@fingers)

  <div class="stack">
    <BackLink href="/days/{date}?pupil={reviewed}" label="Back to the review"/>
    <p class="alert">"This is just a try. It earns no stars, isn't saved, and only you see it."</p>
    <Chooser
      melody={melody}
      fingers={@fingers}
      cursor={@cursor}
      on.set={@fingers[value.0] = value.1}
    >
      view toolbar() {
        <p class="end" role="status">
          if @completed is none {
            {fingering.notes_to_go(@fingers)}
          } else {
            "Change any finger, and the costs follow."
          }
        </p>
      }
      <div class="stack try-costs" aria-live="polite">
        if @completed is some(chosen) {
          <TryCosts
            date={date}
            melody={melody}
            fingers={chosen}
            on.show={
              @cursor.pick(value)
              Window.scroll_into_view("note-{value}")
            }
          />
        }
      </div>
    </Chooser>
  </div>
}

view TryCosts(date: Date, melody: Melody, fingers: List<Finger>, on.show: Int) {
  // This is none from a change of finger until its answer comes, so no earlier costs linger.
  live tried = Server.tries.score(date, fingers)

  if @tried is some(tried) {
    <Figures tried={tried}/>
    <Bill
      title="This try's awkward moves"
      melody={melody}
      scored={tried.scored}
      aria-live="off"
      on.show={on.show(value)}
    />
  } else {
    <p class="muted">{@tried.failure?.message else "Adding it up…"}</p>
  }
}

view Figures(tried: Try) {
  <dl class="stats">
    <div><dt>"This try's total"</dt><dd>"{tried.scored.total}"</dd></div>
    <div>
      <dt>"Your easiest"</dt>
      <dd>"{tried.best_total}"</dd>
      <dd>"Reach: {wording.interval(tried.reach.span)}"</dd>
    </div>
    <div>
      <dt>"How far over"</dt><dd>{wording.over(tried.scored.total - tried.best_total)}</dd>
    </div>
  </dl>
}
