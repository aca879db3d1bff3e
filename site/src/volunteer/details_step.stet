// The first step, in which a volunteer enters their name and age.
import editing { Draft }
import ../../../share/names { shown }
import ../../../src/profiles { Details }
import ../layout { Field }
import ./step { Step }

pub view DetailsStep(name: Str, details: Details?, may_edit: Bool) {
  var is_editing = false

  <Step number={1} title="Your details" progress={if details is none { :current } else { :done }}>
    if details is some(saved) {
      if @is_editing {
        <DetailsEditor details={saved} on.close={@is_editing = false}/>
      } else {
        <div class="row">
          <p class="details">"{shown(saved.name)}, {saved.age}"</p>
          if may_edit {
            <button class="link" aria-label="Edit your details" on.click={@is_editing = true}>
              "Edit"
            </button>
          }
        </div>
      }
    } else {
      <EnrollForm name={name}/>
    }
  </Step>
}

view EnrollForm(name: Str) {
  // allow(unchecked-edit): the name is only a suggestion, and the server refuses a second enrollment.
  <form on.submit={await Server.profiles.enroll(form)}>
    <p class="muted">
      "Your stranger will see your name, so give the one that people know you by. Only coordinators see your age."
    </p>
    <Field label="Full name" name="name" value={name} required autocomplete="name"/>
    <Field label="Age in years" name="age" inputmode="numeric" required class="age"/>
    <footer><button class="primary">"Continue"</button></footer>
  </form>
}

view DetailsEditor(details: Details, on.close) {
  var draft = Draft.of(details)

  <form
    edits={edit @draft}
    key="details"
    on.submit={
      await Server.profiles.update(form)
      on.close()
    }
  >
    <Field label="Full name" value={edit @draft.name} required autocomplete="name" autofocus/>
    <Field label="Age in years" value={edit @draft.age} inputmode="numeric" required class="age"/>
    <footer>
      <button class="primary">"Save"</button>
      <button type="button" on.click={on.close()}>"Cancel"</button>
    </footer>
  </form>
}
