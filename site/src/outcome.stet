// A day that's over, with one pupil's review and everyone's places.
import icons { Icon }
import locale
import time { Date }
import extra/data_table
import ../../share/music { Melody }
import ../../src/account { Me }
import ../../src/results { Outcome, Placing, Review }
import ./note_cursor { cursor_in }
import ./piano { Listen }
import ./review { ReviewView }
import ./scores { Placed, StarRow, Stars }
import ./staff { Staff }
import ./wording

pub view OutcomeView(me: Me, date: Date, melody: Melody, outcome: Outcome) {
  <div class="stack">
    if outcome.hidden_until is some(until) { <MelodyAlone melody={melody} until={until}/> }
    if outcome.review is some(review) {
      whose: Text = if review.pupil_id == me.id { "Your" } else { "{review.name}'s" }
      match outcome.board.first_where(placing => placing.pupil_id == review.pupil_id) {
        some(placing) => <Summary
          whose={whose}
          placing={placing}
          review={review}
          field_size={outcome.board.size}
        />
        none => <p class="alert">
          "You didn't hand in on this day, but here's the easiest fingering for your hand."
        </p>
      }
      if me.reach is not none {
        <div class="row">
          <a class="button" href="/days/{date}?pupil={review.pupil_id}&trying=true">
            <Icon name={icons.hand}/>"Try another fingering"
          </a>
        </div>
      }
      <ReviewView melody={melody} review={review} whose={whose} key={review.pupil_id}/>
    }
    <div class="card stack">
      <h2>"Who came closest"</h2>
      if outcome.board.size > 1 and outcome.review is not none {
        <p class="muted">"Pick a name to see that pupil's fingering."</p>
      }
      <Board me={me} date={date} board={outcome.board} reviewed={outcome.review?.pupil_id}/>
    </div>
  </div>
}

view MelodyAlone(melody: Melody, until: Moment) {
  live cursor = cursor_in(melody.notes, :nowhere)

  <p class="alert">
    "This day's fingerings are hidden, because a puzzle that's open now has the same moves. They return when it ends, on {locale.date_time(until)}, unless another like it is open then."
  </p>
  <div class="card stack">
    <Staff hand={melody.hand} notes={melody.notes} cursor={@cursor}/>
    <div class="row toolbar"><Listen cursor={@cursor}/></div>
  </div>
}

view Summary(whose: Str, placing: Placing, review: Review, field_size: Int) {
  <dl class="stats">
    <div><dt>"{whose} total"</dt><dd>"{placing.total}"</dd></div>
    <div>
      <dt>"Easiest for this hand"</dt>
      <dd>"{placing.best_total}"</dd>
      <dd>"Reach: {wording.interval(review.reach.span)}"</dd>
    </div>
    <div>
      <dt>"Over the easiest"</dt>
      <dd>{wording.over(placing.over_best)}</dd>
      <dd>"Place {placing.place} of {field_size}"</dd>
    </div>
    <div>
      <dt>"Stars"</dt><dd>"{placing.stars}"</dd><dd><StarRow stars={placing.stars}/></dd>
    </div>
  </dl>
}

// If no review is on show, the names lead nowhere.
view Board(me: Me, date: Date, board: List<Placing>, reviewed: Text?) {
  live columns = [
    data_table.column("name", "Pupil", width: 400),
    data_table.column("total", "Total", cell_class: "detail"),
    data_table.column("best_total", "Their easiest", cell_class: "detail"),
    data_table.column("over_best", "Over", cell_class: "detail"),
    data_table.column("stars", "Stars", cell_class: "card-top"),
  ]
  live table = data_table.table(board, row => row.pupil_id, @columns, is_paged: false)

  <data_table.Table
    table={@table}
    label="Places for the day"
    class="board"
    empty="Nobody handed in on this day."
  >
    view cell(row, field) {
      match field {
        "name" if reviewed is none => {
          <Placed place={row.place} name={row.name} is_you={row.pupil_id == me.id}/>
        }
        "name" => {
          <a
            class="row-link"
            href="/days/{date}?pupil={row.pupil_id}"
            aria-label="{row.name}'s fingering"
            aria-current={if reviewed == row.pupil_id { "true" }}
            on.click={Window.scroll_to("day")}
          >
            <Placed place={row.place} name={row.name} is_you={row.pupil_id == me.id}/>
          </a>
        }
        "over_best" => "{wording.over(row.over_best)}"
        "stars" => <Stars stars={row.stars}/>
        else => "{@table.cell_text(row, field)}"
      }
    }
  </data_table.Table>
}
