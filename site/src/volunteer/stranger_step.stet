// The last two steps, in which a volunteer answers about their stranger and waits to be confirmed.
import avatar { Avatar }
import calls { Seen }
import widgets/dialog
import ../../../share/names { plain, shown }
import ../../../src/appointments { Appointment, Appointments }
import ../../../src/friends { OwnPair }
import ../../../src/pausing
import ../../../src/strangers { Introduction, Match }
import ../starts
import ./step { Progress, Step }

pub view StrangerStep(own_match: Match, pair: OwnPair?, progress: Progress) {
  // They know that person whatever becomes of the foursome, so the dialog outlasts its button.
  var recognizing: Introduction? = none

  <Step number={3} title="Your stranger" progress={progress}>
    match own_match {
      :none_yet | :fell_through => {
        if own_match is :fell_through {
          <p class="alert">"The last proposal didn't go ahead. You've kept your place."</p>
        }
        if pair is some(own) {
          <Searching pair={own}/>
        } else {
          <p>"We'll propose someone, and ask if you know them."</p>
        }
      }
      :asked(it) => <Question introduction={it} on.known={@recognizing = it}/>
      :answered(it) | :confirmed(it) => <div class="row">
        <p>"You said that you don't know {shown(it.stranger_name)}."</p>
        <button class="link" on.click={@recognizing = it}>"I do know them after all"</button>
      </div>
      :recognized(it) => <p role="status">
        "You said that you know {shown(it.stranger_name)}. The coordinators have been told."
      </p>
    }
    if @recognizing is some(it) {
      <KnownDialog
        introduction={it}
        is_confirmed={own_match is :confirmed(_) | :recognized(_)}
        on.close={@recognizing = none}
      />
    }
  </Step>
}

view KnownDialog(introduction: Introduction, is_confirmed: Bool, on.close) {
  live title = "You know {shown(introduction.stranger_name)}?"

  <dialog.Dialog aria-label={@title} on.close={on.close()}>
    <form
      on.submit={
        // allow(unchecked-edit): it's a copy from when the dialog opened, which no refresh changes.
        await Server.strangers.answer(Seen.of(introduction), true)
        on.close()
      }
    >
      <h2>{@title}</h2>
      <p>
        if is_confirmed {
          "We'll tell the coordinators, and your foursome stays confirmed."
        } else {
          "We'll look for another stranger, and won't propose this one again."
        }
        " Only coordinators see your answer, and you can't take it back."
      </p>
      <footer>
        <button class="primary">
          if is_confirmed { "Yes, tell the coordinators" } else { "Yes, find someone else" }
        </button>
        <button type="button" on.click={on.close()}>"Cancel"</button>
      </footer>
    </form>
  </dialog.Dialog>
}

view Searching(pair: OwnPair) {
  if pair.is_paused {
    <p role="status">"Your pair is paused, so we won't propose anyone for now."</p>
    <div class="row">
      <button class="primary" on.click={await Server.pausing.set_own(pair.id, false)}>
        "We're ready again"
      </button>
    </div>
  } else {
    <p role="status">"We're looking for another pair of friends to exchange partners with you."</p>
    <p class="muted">"There's nothing to do for now. We'll email you when we've found one."</p>
    <div class="row">
      <button on.click={await Server.pausing.set_own(pair.id, true)}>
        "Pause while we're away"
      </button>
    </div>
  }
}

view Question(introduction: Introduction, on.known) {
  live name = introduction.stranger_name
  live decision = calls.deciding_on(introduction)

  <div class="question stack">
    <div class="person">
      <Avatar name={plain(@name)}/>
      <p><small>"Do you already know"</small><strong>"{shown(@name)}?"</strong></p>
    </div>
    // Neither answer stands out, so that the page doesn't lean toward one.
    <div class="row">
      <button on.click={await Server.strangers.answer(@decision.seen, false)}>
        "No, they're a stranger"
      </button>
      <button on.click={on.known()}>"Yes, I know them"</button>
    </div>
  </div>
  <p class="muted">
    "If you've ever met or talked, even online, say yes. Please don't look them up or get in touch."
  </p>
}

pub view ConfirmationStep(
  own_match: Match,
  own_times: Appointments?,
  friend_name: Str,
  progress: Progress,
) {
  <Step number={4} title="Confirmation" progress={progress}>
    match own_match {
      :confirmed(it) | :recognized(it) => {
        <p role="status">
          "You're in foursome {it.number}."
          if own_times?.second.status == :not_booked {
            " The center will be in touch to arrange what isn't booked."
          }
        </p>
        if own_times is some(times) {
          <ol class="conversations">
            for own in [times.first, times.second] key own.kind {
              match own.kind {
                :friend => <Conversation
                  label="With your friend"
                  name={friend_name}
                  appointment={own}
                />
                :stranger => <Conversation
                  label="With a stranger"
                  name={it.stranger_name}
                  appointment={own}
                />
              }
            }
          </ol>
          <p class="muted">"They're in this order. {starts.explain(times.zone)}"</p>
        }
      }
      :answered(_) => {
        <p role="status">
          "Thank you. A coordinator will confirm once all four of you have answered."
        </p>
        <p class="muted">"We'll email you either way."</p>
      }
      else => <p>"A coordinator confirms once all four of you have answered."</p>
    }
  </Step>
}

view Conversation(label: Str, name: Str, appointment: Appointment) {
  <li class="question stack">
    <div class="person">
      <Avatar name={plain(name)}/>
      <p><small>{label}</small><strong>{shown(name)}</strong></p>
    </div>
    <div class="row">
      if appointment.start is some(start) { <span class="start">{starts.in_words(start)}</span> }
      <span class="badge {appointment.status.tone}">{appointment.status.label}</span>
    </div>
  </li>
}
