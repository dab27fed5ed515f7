// A puzzle as the teacher sees it until its day is over.
import avatar { Avatar }
import time { Date }
import ../../src/days { Shown }
import ../../src/entries
import ../../src/people { Person }
import ./keyboard { MelodyKeyboard }
import ./note_cursor { cursor_in }
import ./piano { Listen }
import ./price_list { PriceList }
import ./staff { Staff }

pub view Preview(date: Date, puzzle: Shown) {
  live handed_in = Server.entries.handed_in(date)
  live notes = puzzle.melody.notes
  live cursor = cursor_in(@notes, :at(0))

  <div class="stack">
    <div class="card stack">
      <Staff hand={puzzle.melody.hand} notes={@notes} cursor={@cursor}/>
      <MelodyKeyboard notes={@notes} at={@cursor.shown}/>
      <div class="row toolbar">
        <Listen cursor={@cursor}/>
        if @handed_in is some(ids) {
          if ids.is_empty() {
            <a class="button end" href="/plan/{date}">"Change the melody"</a>
          } else {
            <p class="muted end">"The melody is fixed, since a pupil has handed in."</p>
          }
        }
      </div>
    </div>
    <div class="columns">
      if puzzle.phase is :open and @handed_in is some(ids) { <Register handed_in={ids}/> }
      <div class="card stack"><h2>"This day's costs"</h2><PriceList costs={puzzle.costs}/></div>
    </div>
  </div>
}

view Register(handed_in: List<Text>) {
  live everyone = Server.people.list()
  live players = (@everyone else []).filter(person => handed_in.has(person.id) or can_play(person))

  <div class="card stack">
    <h2>"{handed_in.size} of {@players.size} handed in"</h2>
    <p class="muted">"Entries are hidden until the day ends, even from you."</p>
    <ul class="list register">
      for person in @players {
        <li>
          <Avatar name={person.name}/>
          <div>{person.name}</div>
          if handed_in.has(person.id) {
            <span class="status success">"Handed in"</span>
          } else {
            <span class="status">"Not yet"</span>
          }
        </li>
      }
    </ul>
  </div>
}

fn can_play(person: Person) -> Bool {
  person.role is :pupil and person.reach is not none and not person.is_disabled
}
