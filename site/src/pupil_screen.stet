// One person's reach, name and account, for the teacher.
import editing { Draft }
import router
import widgets/dialog
import widgets/toasts
import ../../share/reach { Gap, HandSize, Reach }
import ../../src/account { UserName }
import ../../src/people { Person }
import ./layout { BackLink, Field, Shell }
import ./wording

view PupilScreen(id: Text) at "/pupils/{id}" in Shell {
  live person = await Server.people.one(id)

  <title>{@person.name}</title>
  <main class="flow narrow">
    <BackLink href="/pupils" label="All pupils"/>
    <hgroup><h1>{@person.name}</h1><p>{@person.email}</p></hgroup>
    if @person.role is :pupil { <ReachForm person={@person} key={id}/> }
    <NameForm person={@person} key={id}/>
    if @person.may_change { <AccountButtons person={@person}/> }
  </main>
}

view ReachForm(person: Person) {
  var draft = Draft.of(person.reach)

  <form
    class="card"
    edits={edit @draft}
    key={person.id}
    on.submit={
      await Server.people.record_reach(person.id, form)
      toasts.show("{person.name}'s reach is saved.", kind: :success)
      router.push("/pupils")
    }
  >
    <h2>"Comfortable reach"</h2>
    <p class="muted">
      "Start from a size, and then correct it at the piano. Record what they can play without strain."
    </p>
    <div class="segmented" role="group" aria-label="Hand size">
      for size in HandSize.all {
        <button
          type="button"
          aria-pressed={@draft.value() == size.reach}
          on.click={@draft.set(size.reach)}
        >
          "{size.label} hand"
        </button>
      }
    </div>
    if @draft.is_on() {
      <label>
        "Whole hand, 1 to 5"
        <select value={edit @draft.span}><Distances from={4} to={16}/></select>
      </label>
      <div class="pairs">
        <GapField label="Fingers 1 to 2" gap={edit @draft.one_two}/>
        <GapField label="Fingers 2 to 3" gap={edit @draft.two_three}/>
        <GapField label="Fingers 3 to 4" gap={edit @draft.three_four}/>
        <GapField label="Fingers 4 to 5" gap={edit @draft.four_five}/>
      </div>
      <footer><button class="primary">"Save reach"</button></footer>
    }
  </form>
}

view GapField(label: Str, edit gap: Draft<Gap>) {
  <label>{label} <select value={edit @gap}><Distances from={1} to={12}/></select></label>
}

view Distances(from: Int, to: Int) {
  for steps in from..=to {
    <option value="{steps}">"{wording.half_steps(steps)}, {wording.keys_apart(steps)}"</option>
  }
}

view NameForm(person: Person) {
  var draft = Draft.of(UserName(person.name))

  <form
    class="card"
    edits={edit @draft}
    key={person.id}
    on.submit={
      await Server.people.rename(person.id, form)
      toasts.show("The name is saved.", kind: :success)
    }
  >
    <Field label="Name" value={edit @draft} required autocomplete="off"/>
    <p class="muted">"A new name shows everywhere, on past boards too."</p>
    <footer><button>"Save name"</button></footer>
  </form>
}

view AccountButtons(person: Person) {
  action change_role() {
    skip if running

    if person.role is :teacher { return await Server.people.set_role(person.id, :pupil) }
    is_sure = await dialog.confirm(
      "Make {person.name} a teacher?",
      detail: "They'll stop playing, and will be able to do all that you can, even disable you.",
      accept: "Yes, a teacher",
    )
    if is_sure { await Server.people.set_role(person.id, :teacher) }
  }

  <section>
    <h2>"Account"</h2>
    <p class="muted">"Someone who is disabled can't sign in. Their results stay."</p>
    <div class="row">
      <button on.click={change_role()}>
        if person.role is :teacher { "Make them a pupil" } else { "Make them a teacher" }
      </button>
      <button on.click={await Server.people.set_disabled(person.id, not person.is_disabled)}>
        if person.is_disabled { "Enable" } else { "Disable" }
      </button>
      if person.is_invited {
        <button
          on.click={
            await Server.people.withdraw(person.id)
            router.push("/pupils")
          }
        >
          "Withdraw the invitation"
        </button>
      }
    </div>
  </section>
}
