// The teacher's list of everyone who has an account.
import avatar { Avatar }
import fields
import icons { Icon }
import text_search
import extra/data_table
import widgets/toasts
import ../../src/people { Person }
import ../../src/roles { Role }
import ./layout { Field, Shell }
import ./wording

data PersonRow { id: Text, name: Text, email: Text, span: Int?, standing: Text }

PersonRow is fields.Fields

fn PersonRow.new(person: Person) -> PersonRow {
  PersonRow {
    id: person.id,
    name: person.name,
    email: person.email,
    span: if person.role is :pupil and person.reach is some(reach) {
      Int(reach.span)
    } else {
      none
    },
    standing: standing(person),
  }
}

const unmeasured = "Needs measuring"

fn standing(person: Person) -> Text {
  if person.is_disabled { return "Disabled" }
  if person.role is :teacher { return "Teacher" }
  if person.reach is none { return unmeasured }
  if person.is_invited { "Invited" } else { "Pupil" }
}

// How a name reads, whatever its case, accents or spare spaces.
fn name_key(name: Str) -> Text { text_search.fold(name).words().list().join(" ") }

fn shared_names(everyone: [Person]) -> Set<Text> {
  var seen = Set<Text>(), shared = Set<Text>()
  for key in everyone.map(person => name_key(person.name)) {
    if not seen.add(key) { shared.add(key) }
  }

  shared
}

view PupilsScreen() at "/pupils" in Shell {
  live everyone = await Server.people.list()
  live columns = [
    data_table.column("name", "Name", width: 250),
    data_table.column("email", "Email"),
    data_table.column("span", "Whole hand", width: 130),
    data_table.column("standing", "Status", width: 185),
  ]
  live shared = shared_names(@everyone)
  live rows = @everyone.map(person => PersonRow(person))
  live table =
    data_table.table(@rows, row => row.id, @columns, default_sort: "name", is_paged: false)

  <title>"Pupils"</title>
  <main class="flow">
    <hgroup>
      <h1>"Pupils"</h1>
      <p>
        "Pupils can join by themselves, or you can invite them. They see nothing until you record their reach."
      </p>
    </hgroup>
    <div class="with-aside">
      <data_table.Table table={@table} label="Pupils">
        view cell(row, field) {
          match field {
            "name" => <div class="row">
              <a class="row-link person" href="/pupils/{row.id}" aria-label={row.name}>
                <Avatar name={row.name}/><span class="name">{row.name}</span>
              </a>
              if @shared.has(name_key(row.name)) {
                <span class="badge warning shared-name">"Shared name"</span>
              }
            </div>
            "span" => if row.span is some(span) { "{wording.interval(span)}" }
            "standing" => <span class="badge" class.warning={row.standing == unmeasured}>
              {row.standing}
            </span>
            else => "{@table.cell_text(row, field)}"
          }
        }
      </data_table.Table>
      <InvitationForm/>
    </div>
  </main>
}

view InvitationForm() {
  <form
    class="card"
    on.submit={
      await Server.people.invite(form)
      form.reset()
      toasts.show("The invitation is on its way.", kind: :success)
    }
  >
    <h2>"Invite someone"</h2>
    <Field label="Their name" name="name" required autocomplete="off"/>
    <Field label="Their email" name="email" type="email" required autocomplete="off"/>
    <label>
      "Their role"
      <select name="role">
        for role in Role.all key role { <option value={role}>{role.name}</option> }
      </select>
    </label>
    <button class="primary"><Icon name={icons.mail}/>"Invite"</button>
  </form>
}
