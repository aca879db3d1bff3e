// A foursome that's waiting for its answers, or to be confirmed.
import calls
import icons { Icon }
import widgets/dialog
import widgets/relative_time { RelativeTime }
import widgets/toasts
import ../../../share/seats { Seat }
import ../../../src/board { Proposal }
import ../../../src/proposals { Progress }
import ../crossing_diagram { CrossingDiagram, meetings, years }

pub view ProposalCard(proposal: Proposal) {
  live number = proposal.number
  live answered = Seat.all.count(seat => proposal.answers.at(seat) is :unknown)
  live decision = calls.deciding_on(Progress { number: @number, answers: proposal.answers })

  fn confirm() {
    detail = "{meetings(proposal.crossing.people)}. All four will be told, and neither pair can join another."
    if not await dialog.confirm("Confirm foursome {@number}?", detail, accept: "Confirm") { return }
    await Server.proposals.confirm(@number)
    toasts.show("Foursome {@number} is confirmed.", kind: :success)
  }

  fn remind() {
    await Server.proposals.remind(@number)
    toasts.show("Those who haven't answered will get an email.", kind: :success)
  }

  fn call_off() {
    (title, detail) = (
      "Call off foursome {@number}?",
      "Both pairs will wait again. If one doesn't answer, pause it on the Matching screen.",
    )
    if await dialog.confirm(
      title,
      detail,
      accept: "Call it off",
      decline: "Keep it",
      is_destructive: true,
    ) {
      await Server.proposals.call_off(@decision.seen)
    }
  }

  <li class="card stack">
    <div class="row">
      <h3>"Foursome {@number}"</h3>
      <span class="badge end" class.success={proposal.is_ready}>
        if proposal.is_ready { "Ready to confirm" } else { "{@answered} of 4 answered" }
      </span>
    </div>
    <CrossingDiagram crossing={proposal.crossing}>
      view note(seat) {
        if proposal.answers.at(seat) is :unknown {
          <small class="answer success"><Icon name={icons.check}/>"Says unknown"</small>
        } else {
          <small class="answer muted"><Icon name={icons.clock}/>"No answer yet"</small>
        }
      }
    </CrossingDiagram>
    <p class="meetings">"{meetings(proposal.crossing.people)}."</p>
    <p class="meetings">
      "Largest gap: {years(proposal.crossing.largest_gap)}. Proposed "
      <RelativeTime at={proposal.since} is_past={true}/>
      "."
      if proposal.reminded_at is some(at) {
        " Reminded " <RelativeTime at={at} is_past={true}/> "."
      }
    </p>
    <div class="row actions">
      if proposal.is_ready {
        <button class="primary" aria-label="Confirm foursome {@number}" on.click={await confirm()}>
          "Confirm"
        </button>
      } else {
        <button aria-label="Send a reminder for foursome {@number}" on.click={await remind()}>
          "Send a reminder"
        </button>
      }
      <button
        class="ghost end"
        aria-label="Call off foursome {@number}"
        on.click={await call_off()}
      >
        "Call off"
      </button>
    </div>
  </li>
}
