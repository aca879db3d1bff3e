// Every foursome that has been proposed, by what has become of it.
import locale
import widgets/tabs
import ../../../src/board { Proposal }
import ../../../src/records
import ../layout { Shell }
import ./proposal_card { ProposalCard }
import ./record_tables { CalledOffTable, ConfirmedTable }

type Tab = proposed | confirmed | called_off

view FoursomesScreen(
  edit tab: Tab = :proposed,
  edit only_warned: Bool = false,
) at "/foursomes" in Shell {
  live proposals = await Server.board.proposals()
  live confirmed = await Server.records.confirmed()
  live called_off = await Server.records.called_off()
  live warned =
    Set.of(@confirmed.filter(row => not row.warning.is_empty()).map(row => row.foursome))

  <title>"Foursomes"</title>
  <hgroup>
    <h1>"Foursomes"</h1>
    <p>"A foursome can be confirmed once all four say that their stranger is unknown to them."</p>
  </hgroup>
  if @warned.size > 0 {
    <WarningNotice numbers={@warned} on.open={(@tab, @only_warned) = (:confirmed, true)}/>
  }
  <tabs.Tabs
    id="status"
    aria-label="Status"
    items={Tab.all}
    selected={@tab}
    on.select={@tab = value}
  >
    view label(it) {
      match it {
        :proposed => "Proposed ({@proposals.size})"
        :confirmed => "Confirmed ({@confirmed.size / 4})"
        :called_off => "Called off ({@called_off.size})"
      }
    }
  </tabs.Tabs>
  <tabs.Panel id="status">
    match @tab {
      :proposed => <Proposals proposals={@proposals}/>
      :confirmed => <ConfirmedTable
        rows={@confirmed}
        warned={@warned}
        only_warned={edit @only_warned}
      />
      :called_off => <CalledOffTable rows={@called_off}/>
    }
  </tabs.Panel>
}

// A warning's own row may be on another tab, or many pages down.
view WarningNotice(numbers: Set<Int>, on.open) {
  live listed = locale.list(numbers.map(number => "{number}"))

  <div class="alert warning row" role="status">
    <p>
      if numbers.size == 1 {
        "Foursome {@listed} has a warning."
      } else {
        "Foursomes {@listed} have a warning."
      }
    </p>
    <button class="link" on.click={on.open()}>"See the warnings"</button>
  </div>
}

view Proposals(proposals: [Proposal]) {
  if proposals.is_empty() {
    <p class="empty">"Nothing is waiting. " <a href="/matching">"Propose a candidate"</a></p>
  }
  <ul class="cards proposals">
    for proposal in proposals { <ProposalCard proposal={proposal}/> }
  </ul>
}
