// Where the teacher enters a day's melody.
import calls
import editing { Draft }
import icons { Icon }
import locale
import router
import time { Date }
import widgets/dialog
import widgets/toasts
import ../../share/music { Hand, max_notes, Note }
import ../../share/reach { Finger }
import ../../src/planning { Tune }
import ./keyboard { Keyboard }
import ./layout { BackLink, Field, Shell }
import ./note_cursor { cursor_in }
import ./piano { Listen }
import ./songbook
import ./steady { ScrollSpacer, SlidingStaff }

view PlanScreen(date: Date) at "/plan/{date}" in Shell {
  live plan = await Server.planning.plan(date)

  <title>"Melody for {locale.date(date)}"</title>
  <main class="flow">
    <BackLink href="/days/{date}" label="Back to the day"/>
    <h1>"Melody for {locale.date(date, :full)}"</h1>
    if @plan.refusal is some(reason) {
      <p class="alert warning">{reason}</p>
    } else {
      <TuneForm date={date} saved={@plan.tune}/>
    }
  </main>
  <ScrollSpacer/>
}

view TuneForm(date: Date, saved: Tune?) {
  var draft = Draft.of(saved)
  live hand = @draft.hand.value() else Hand.right
  live repeated_on = Server.planning.repeat_of(date, @hand, @draft.notes.text())

  <form
    class="card"
    edits={edit @draft}
    key={date}
    on.submit={
      await Server.planning.save(date, form)
      toasts.show("The melody is saved.", kind: :success)
      router.push("/days/{date}")
    }
  >
    <div class="pairs">
      <Field label="Title" value={edit @draft.title} required autocomplete="off"/>
      <label>
        "Hand"
        <select value={edit @draft.hand}>
          for choice in Hand.all { <option value={choice}>{choice.label}</option> }
        </select>
      </label>
      <SongbookPicker on.pick={@draft.set(value)}/>
    </div>
    <NotesField hand={@hand} text={edit @draft.notes}/>
    if @repeated_on is some(some(other)) {
      <p class="alert warning">
        "A melody with the same moves is also set for {locale.date(other)}. While one of these days is open, the fingerings of any that's over will be hidden from everyone, including you."
      </p>
    }
    <footer>
      <button class="primary">"Save melody"</button>
      if saved is some(tune) { <RemoveButton date={date} tune={tune}/> }
    </footer>
  </form>
}

view SongbookPicker(on.pick: Tune) {
  <label>
    "Or start from"
    <select
      value=""
      on.change={
        if songbook.tunes.first_where(it => it.title == value) is some(tune) { on.pick(tune) }
      }
    >
      <option value="">"A well-known tune…"</option>
      for tune in songbook.tunes key tune.title { <option value={tune.title}>{tune.title}</option> }
    </select>
  </label>
}

// The notes can be typed or played in, and the staff shows them either way.
view NotesField(hand: Hand, edit text: Draft<Text>) {
  var uses_flats = false
  live reading = read_so_far(hand, @text.text())
  live notes = @reading.notes
  live cursor = cursor_in(@notes, :last)

  fn add(pressed: Note) {
    note = if @uses_flats { pressed.with_flat() } else { pressed }
    @text.set("{@text.text().trim()} {music.write_notes([note])}".trim())
    @cursor.pick(none)
  }

  fn remove_last() {
    @cursor.stop()
    var words = music.split_notes(@text.text())
    while words.last() == music.break_sign { _ = words.pop() }
    _ = words.pop()
    @text.set(words.join(" "))
  }

  fn replace_note(note: Note) {
    @cursor.stop()
    var changed = copy @notes
    changed[@cursor.chosen] = note
    @text.set("{music.write_notes(changed)} {@reading.unread}".trim())
  }

  <SlidingStaff hand={hand} notes={@notes} cursor={@cursor}/>
  <AnnotationPicker
    at={@cursor.chosen}
    note={@notes.get(@cursor.chosen)}
    on.annotate={replace_note(value)}
  />
  <div class="scrolls">
    <Keyboard
      low={hand.lowest.degree()}
      high={hand.highest.degree()}
      shades={keyboard.shades_for(@notes, @cursor.shown)}
      style.min-width="38rem"
      on.press={add(value)}
    />
  </div>
  <div class="row">
    <Listen cursor={@cursor}/>
    <button type="button" on.click={remove_last()}>
      <Icon name={icons.delete}/>"Remove last note"
    </button>
    <label><input type="checkbox" checked={edit @uses_flats}/>"Black keys as flats"</label>
    <span class="end muted" class.danger={@notes.size > max_notes}>
      "{@notes.size} of {max_notes} notes"
    </span>
  </div>
  <div>
    <label>
      "Notes"
      <input aria-label="Notes" value={edit @text} required autocomplete="off" spellcheck="false"/>
      <small class.danger={@reading.problem is not none}>
        {
          @reading.problem
            else "Press the keys above, or type notes like C4, F#4 or Bb3. Middle C is C4. Pick a note on the staff to mark it, or type / for a break and Bb3-2 for a finger."
        }
      </small>
    </label>
  </div>
}

// `on.annotate` hears the note with its new finger or break. With no note the row is still there,
// but disabled, so that the keys below don't move as the first is played.
view AnnotationPicker(at: Int, note: Note?, on.annotate: Note) {
  fn give(finger: Finger?) {
    if note is some(was) { on.annotate(Note { ..was, given: finger }) }
  }

  fn toggle_break() {
    if note is some(was) {
      on.annotate(Note { ..was, has_break_after: not was.has_break_after })
    }
  }

  <div class="row">
    <span class="annotated-note">
      if note is some(shown) { "Finger for note {at + 1}, {shown.name()}" } else { "Finger" }
    </span>
    <div class="segmented" role="group" aria-label="Given finger">
      <button
        type="button"
        aria-label="No given finger"
        aria-pressed={note?.given is none}
        disabled={note is none}
        on.click={give(none)}
      >
        "None"
      </button>
      for finger in 1..=5 {
        <button
          type="button"
          aria-label="Give finger {finger}"
          aria-pressed={note?.given == finger}
          disabled={note is none}
          on.click={give(Finger(finger))}
        >
          "{finger}"
        </button>
      }
    </div>
    <button type="button" class="break-button" disabled={note is none} on.click={toggle_break()}>
      if note?.has_break_after == true {
        "Remove the break after it"
      } else {
        "Add a break after it"
      }
    </button>
  </div>
}

// `unread` is the text from the first mistake on.
data Reading { notes: List<Note>, problem: Text? = none, unread: Text = "" }

// Keeps the notes before the first mistake, so the staff doesn't empty while one is half typed.
fn read_so_far(hand: Hand, text: Str) -> Reading {
  var notes = List<Note>()
  words = music.split_notes(text)
  for i, word in words {
    music.add_word(edit notes, hand, word) catch e {
      return Reading { notes, problem: e.reason, unread: words[i..].join(" ") }
    }
  }

  Reading { notes }
}

view RemoveButton(date: Date, tune: Tune) {
  live decision = calls.deciding_on(tune)

  <button
    type="button"
    class="ghost danger"
    on.click={
      if await dialog.confirm("Remove “{tune.title}”?", accept: "Remove", is_destructive: true) {
        await Server.planning.remove(date, @decision.seen)
        router.push("/days/{date}")
      }
    }
  >
    "Remove melody"
  </button>
}
