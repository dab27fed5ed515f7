// How the game is scored. The teacher changes it here too.
import editing { Draft }
import locale
import text_search
import widgets/combobox
import widgets/toasts
import ../../share/costs { Cost }
import ../../src/account
import ../../src/days
import ../../src/studio { Settings }
import ./layout { Shell }
import ./price_list { Item, PriceList, ReachList }

view ScoringScreen() at "/scoring" in Shell {
  live me = await Server.account.me()
  live settings = await Server.studio.settings()
  live open_days = await Server.days.all_open()

  <title>"Scoring"</title>
  <main class="flow">
    <hgroup>
      <h1>"Scoring"</h1>
      <p>"Every awkward move has a cost, and the easiest fingering is the one that costs least."</p>
    </hgroup>
    for day in @open_days if day.costs != @settings.costs {
      <p class="alert warning">
        <span>
          "The puzzle for "
          <a href="/days/{day.date}">{locale.date(day.date, :long)}</a>
          " keeps its own costs, which differ from those below."
        </span>
      </p>
    }
    <div class="with-aside">
      if @me.role is :teacher {
        <SettingsForm settings={@settings}/>
      } else {
        <div class="card stack">
          <h2>"What each move costs"</h2>
          <PriceList costs={@settings.costs}/>
        </div>
      }
      <div class="stack">
        if @me.reach is some(reach) {
          <div class="card stack"><h2>"Your reach"</h2><ReachList reach={reach}/></div>
        }
        <div class="card stack">
          <h2>"Stars"</h2>
          <p>
            "Each entry is compared with the easiest fingering for that pupil's own hand, so a stretch that can't be avoided costs no stars."
          </p>
          <p>
            "The easiest fingering keeps any fingers that are given. A move across a break is free."
          </p>
          <p>
            "Matching it earns 10 stars. Each point over it is one star fewer, but handing in always earns 1."
          </p>
        </div>
      </div>
    </div>
  </main>
}

view SettingsForm(settings: Settings) {
  var draft = Draft.of(settings)

  <form
    class="card"
    edits={edit @draft}
    key={1}
    on.submit={
      await Server.studio.update(form)
      toasts.show("The settings are saved.", kind: :success)
    }
  >
    <h2>"What each move costs"</h2>
    <div class="pairs">
      <CostField item={:stretch} cost={edit @draft.costs.stretch}/>
      <CostField item={:crossing} cost={edit @draft.costs.crossing}/>
      <CostField item={:black_thumb} cost={edit @draft.costs.black_thumb}/>
      <CostField item={:lift} cost={edit @draft.costs.lift}/>
      <CostField item={:finger_change} cost={edit @draft.costs.finger_change}/>
    </div>
    <h2>"When the day ends"</h2>
    <ZoneField name={edit @draft.zone_name}/>
    <p class="muted">"Changes apply to each day that isn't over and has no entries yet."</p>
    <footer><button class="primary">"Save"</button></footer>
  </form>
}

view CostField(item: Item, edit cost: Draft<Cost>) {
  <div>
    <label>
      {item.label}
      <input type="number" aria-label={item.label} value={edit @cost} required/>
      <small>{item.explanation}</small>
    </label>
  </div>
}

view ZoneField(edit name: Draft<Text>) {
  var device_zone = locale.zone_name()
  live all_names = Server.studio.zone_names()
  live typed = @name.text().replace("_", " ")
  live matches =
    (@all_names else []).filter(it => text_search.contains(it.replace("_", " "), @typed))

  <label>
    "Time zone"
    <combobox.Combobox
      aria-label="Time zone"
      text={@name.text()}
      options={@matches}
      no_options="Try the name of a large city nearby."
      on.input={@name.set(value)}
      on.pick={@name.set(value)}
    >
      view row(zone) { {zone} }
    </combobox.Combobox>
    <small>"Entries lock at midnight there."</small>
  </label>
  if @device_zone is some(zone) and zone != @name.text() {
    <div>
      <button type="button" class="link" on.click={@name.set(zone)}>
        "Use this device's zone, {zone}"
      </button>
    </div>
  }
}
