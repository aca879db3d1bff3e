// A volunteer's one screen, which takes them through the study a step at a time.
import ../layout { Shell }
import ./details_step { DetailsStep }
import ./friend_step { FriendStep }
import ./step
import ../../../src/account
import ../../../src/profiles
import ../../../src/friends

view HomeScreen() at "/" in Shell {
  live name = await Server.account.my_name()
  live details = await Server.profiles.mine()
  live friendship = await Server.friends.mine()
  live has_details = @details is not none
  live has_pair = @friendship.pair is not none

  <hgroup>
    <h1>"Your two conversations"</h1>
    <p>"You'll have one with your friend, and one with a stranger of about your friend's age."</p>
  </hgroup>
  <ol class="steps">
    <DetailsStep name={@name} details={@details}/>
    <FriendStep friendship={@friendship} progress={step.progress(@has_details, @has_pair)}/>
  </ol>
}
