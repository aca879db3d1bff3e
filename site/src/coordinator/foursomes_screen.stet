// The foursomes that have been proposed.
import ../../../src/board
import ../layout { Shell }
import ./proposal_card { ProposalCard }

view FoursomesScreen() at "/foursomes" in Shell {
  live proposals = await Server.board.proposals()

  <title>"Foursomes"</title>
  <hgroup>
    <h1>"Foursomes"</h1>
    <p>"You can confirm one once all four say that their stranger is unknown to them."</p>
  </hgroup>
  if @proposals.is_empty() {
    <p class="empty">"Nothing is waiting. " <a href="/matching">"Propose a candidate"</a></p>
  }
  <ul class="cards">
    for proposal in @proposals { <ProposalCard proposal={proposal}/> }
  </ul>
}
