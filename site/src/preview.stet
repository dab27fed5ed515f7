// A puzzle as the teacher sees it until its day is over.
import time { Date }
import ../../src/days { Shown }
import ./keyboard { Keyboard }
import ./piano { Listen }
import ./staff { Staff }

pub view Preview(date: Date, puzzle: Shown, may_edit: Bool) {
  var selected = 0
  live notes = puzzle.melody.notes
  live ends = keyboard.ends_around(@notes)

  <div class="card stack">
    <Staff
      hand={puzzle.melody.hand}
      notes={@notes}
      selected={@selected}
      on.select={@selected = value}
    />
    <Keyboard low={@ends.0} high={@ends.1} marks={keyboard.marks_for(@notes, @selected)}/>
    <div class="row">
      <Listen notes={@notes} on.note={@selected = value}/>
      if may_edit {
        <a class="button end" href="/plan/{date}">"Change the melody"</a>
      }
    </div>
  </div>
}
