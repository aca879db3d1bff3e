// The second step, in which a volunteer names the friend they signed up with, or confirms them.
import avatar { Avatar }
import ../../../share/names { plain, shown }
import ../../../src/friends { Asked, Asker, Friendship }
import ../layout { Field }
import ./step { Progress, Step }

pub view FriendStep(friendship: Friendship, progress: Progress) {
  <Step number={2} title="Your friend" progress={progress}>
    if friendship.pair is some(pair) {
      <p>"You and {shown(pair.friend_name)} have confirmed each other."</p>
    } else if progress is :later {
      <p>"Confirm the friend you signed up with."</p>
    } else {
      for asker in friendship.askers { <AskerCard asker={asker}/> }
      if friendship.asked is some(asked) and not asked.is_declined {
        <Waiting asked={asked}/>
      } else {
        <AskForm declined_by={friendship.asked?.email} is_main={friendship.askers.is_empty()}/>
      }
    }
  </Step>
}

view AskerCard(asker: Asker) {
  <div class="question stack" role="group" aria-label="Request from {asker.email}">
    <div class="person">
      <Avatar name={plain(asker.name)}/>
      <p><strong>{shown(asker.name)}</strong><small>{asker.email}</small></p>
    </div>
    <p>"Is this the friend you signed up with?"</p>
    <div class="row">
      <button class="primary" on.click={await Server.friends.confirm(asker.id)}>
        "Yes, that's my friend"
      </button>
      <button on.click={await Server.friends.decline(asker.id)}>"No, it isn't"</button>
    </div>
  </div>
}

view Waiting(asked: Asked) {
  <p role="status">"Waiting for " <strong>{asked.email}</strong> " to confirm."</p>
  <p class="muted">
    "We don't email them, so send them a link to this page. Once they've joined with that address and entered their age, they'll be asked about you."
  </p>
  <div class="row">
    <button on.click={await Server.friends.stop_asking()}>"Use another address"</button>
  </div>
}

view AskForm(declined_by: Str?, is_main: Bool) {
  if declined_by is some(address) {
    <p class="alert warning">
      "{address} says that you didn't sign up together. Check the address."
    </p>
  }
  <form on.submit={await Server.friends.ask(form)}>
    <p class="muted">
      if is_main { "Who did you sign up with?" } else { "Or did you sign up with someone else?" }
      " They'll see your name and email, and be asked to confirm."
    </p>
    <Field
      label="Your friend's email"
      name="friend_email"
      type="email"
      required
      autocomplete="off"
    />
    <footer><button class.primary={is_main}>"Ask them to confirm"</button></footer>
  </form>
}
