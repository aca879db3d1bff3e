// A volunteer's one screen, which takes them through the study a step at a time.
import ../layout { Shell }
import ./details_step { DetailsStep }
import ../../../src/account
import ../../../src/profiles

view HomeScreen() at "/" in Shell {
  live name = await Server.account.my_name()
  live details = await Server.profiles.mine()

  <hgroup>
    <h1>"Your two conversations"</h1>
    <p>"You'll have one with your friend, and one with a stranger of about your friend's age."</p>
  </hgroup>
  <ol class="steps">
    <DetailsStep name={@name} details={@details}/>
  </ol>
}
