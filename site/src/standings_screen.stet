// Who has come closest over many days.
import avatar { Avatar }
import icons { Icon }
import extra/data_table
import widgets/tabs
import ../../src/account
import ../../src/standings { Period, Standing }
import ./layout { Shell }
import ./scores { Place, Placed, Stars }

view StandingsScreen(edit period: Period = :week) at "/standings" in Shell {
  live me = await Server.account.me()
  live standings = await Server.standings.list(@period)

  <title>"Standings"</title>
  <main class="flow">
    <header>
      <hgroup>
        <h1>"Studio standings"</h1>
        <p>
          "The closer you come to the easiest fingering for your hand, the more stars you earn."
        </p>
      </hgroup>
      <tabs.Tabs
        id="periods"
        aria-label="Period"
        items={Period.all}
        selected={@period}
        on.select={@period = value}
      >
        view label(item) { {item.label} }
      </tabs.Tabs>
    </header>
    <tabs.Panel id="periods" class="stack">
      if @standings.is_empty() {
        <div class="empty">
          <Icon name={icons.trophy}/>
          <p>"No stars have been earned in this time. They're given out when each day ends."</p>
        </div>
      } else {
        <Podium standings={@standings}/>
        <div class="card"><StandingsTable my_id={@me.id} standings={@standings}/></div>
      }
    </tabs.Panel>
  </main>
}

// A tie can put more than three on it.
view Podium(standings: List<Standing>) {
  <ol class="podium" aria-label="The top three places">
    for standing in standings if standing.place <= 3 {
      <li class="step-{standing.place}">
        <Avatar name={standing.name}/>
        <span class="name">{standing.name}</span>
        <div class="step"><Place place={standing.place}/><Stars stars={standing.stars}/></div>
      </li>
    }
  </ol>
}

view StandingsTable(my_id: Str, standings: List<Standing>) {
  live columns = [
    data_table.column("name", "Pupil", width: 400),
    data_table.column("days_played", "Days played", cell_class: "detail"),
    data_table.column("perfect_days", "Perfect days", cell_class: "detail"),
    data_table.column("average_over", "Average over", cell_class: "detail"),
    data_table.column("stars", "Stars", cell_class: "card-top"),
  ]
  live table = data_table.table(standings, row => row.pupil_id, @columns, is_paged: false)

  <data_table.Table table={@table} label="Standings" class="board">
    view cell(row, field) {
      match field {
        "name" => <Placed place={row.place} name={row.name} is_you={row.pupil_id == my_id}/>
        "average_over" => "{row.average_over.to_fixed(1)}"
        "stars" => <Stars stars={row.stars}/>
        else => "{@table.cell_text(row, field)}"
      }
    }
  </data_table.Table>
}
