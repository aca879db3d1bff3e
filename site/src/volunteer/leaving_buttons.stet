// The ways out, at the foot of a volunteer's screen.
import widgets/dialog
import ../../../share/names { shown }
import ../../../src/friends { OwnPair }
import ../../../src/leaving

pub view LeavingButtons(pair: OwnPair?) {
  fn end_pair(ending: OwnPair) {
    title = "End your pair with {shown(ending.friend_name)}?"
    detail = "Any foursome that's been proposed for you will be called off. You can each name another friend."
    if await dialog.confirm(title, detail, accept: "End the pair", is_destructive: true) {
      await Server.leaving.end_pair(ending.id)
    }
  }

  fn leave() {
    detail = "We'll delete your age, end your pair, and call off any foursome that's been proposed for you."
    if await dialog.confirm("Leave the study?", detail, accept: "Leave", is_destructive: true) {
      await Server.leaving.leave()
    }
  }

  <footer class="row">
    <p class="muted">"Taking part is up to you."</p>
    <div class="row end">
      if pair is some(own) {
        <button class="ghost" on.click={await end_pair(own)}>"End your pair"</button>
      }
      <button class="ghost" on.click={await leave()}>"Leave the study"</button>
    </div>
  </footer>
}
