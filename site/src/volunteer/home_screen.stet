// A volunteer's one screen, which takes them through the study a step at a time.
import router
import ../../../src/account
import ../../../src/appointments
import ../../../src/friends
import ../../../src/profiles
import ../../../src/strangers
import ../layout { Shell }
import ./details_step { DetailsStep }
import ./friend_step { FriendStep }
import ./leaving_buttons { LeavingButtons }
import ./step { progress }
import ./stranger_step { ConfirmationStep, StrangerStep }

view HomeScreen() at "/" in Shell {
  live name = await Server.account.my_name()
  live is_coordinator = await Server.account.is_coordinator()
  live details = await Server.profiles.mine()
  live friendship = await Server.friends.mine()
  live own_match = await Server.strangers.mine()
  live own_times = await Server.appointments.mine()

  live has_details = @details is not none
  live has_pair = @friendship.pair is not none
  live is_confirmed = @own_match is :confirmed(_) | :recognized(_)
  live has_answered = @is_confirmed or @own_match is :answered(_)
  live is_in_foursome = @has_answered or @own_match is :asked(_)

  task go_to_matching {
    run while @is_coordinator

    router.replace("/matching")
  }

  if @is_coordinator { return }
  <hgroup>
    <h1>"Your two conversations"</h1>
    <p>
      "You'll have one with your friend, and one with a stranger who takes your friend's place."
    </p>
  </hgroup>
  <ol class="steps">
    <DetailsStep name={@name} details={@details} may_edit={not @is_in_foursome}/>
    <FriendStep friendship={@friendship} progress={progress(@has_details, @has_pair)}/>
    <StrangerStep
      own_match={@own_match}
      pair={@friendship.pair}
      progress={progress(@has_pair, @has_answered)}
    />
    <ConfirmationStep
      own_match={@own_match}
      own_times={@own_times}
      friend_name={@friendship.pair?.friend_name else ""}
      progress={progress(@has_answered, @is_confirmed)}
    />
  </ol>
  if @has_details and not @is_confirmed { <LeavingButtons pair={@friendship.pair}/> }
}
