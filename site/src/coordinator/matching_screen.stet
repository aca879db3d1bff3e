// The ranked candidates, beside the pairs that they're made from.
import calls
import router
import extra/data_table/pagination { Pagination }
import widgets/dialog
import widgets/toasts
import ../../../src/pool { Overview, RankedCrossing }
import ../../../src/proposals
import ../layout { Shell }
import ../crossing_diagram { CrossingDiagram, meetings, years }
import ./waiting_pairs { PausedPairs, WaitingPairs, names_of }
import ../../../src/pausing

// If `pair` is given, only that pair's candidates are listed.
view MatchingScreen(pair: Text? = none, edit page: Int = 1) at "/matching" in Shell {
  live overview = await Server.pool.overview(pair, @page)

  <title>"Matching"</title>
  <hgroup>
    <h1>"Matching"</h1>
    <p>"Ranked by the largest age gap between a friend and the stranger who replaces them."</p>
  </hgroup>
  <div class="matching">
    <section class="stack" aria-labelledby="candidates">
      <CandidatesHeader overview={@overview} pair_id={pair}/>
      if @overview.candidates.is_empty() { <p class="empty">{why_empty(@overview, pair)}</p> }
      <ol class="cards">
        for it in @overview.candidates key "{it.crossing.upper_pair} {it.crossing.lower_pair}" {
          <CandidateCard candidate={it}/>
        }
      </ol>
      if @overview.page_count > 1 {
        <Pagination
          page={@overview.page}
          page_count={@overview.page_count}
          on.change={@page = value}
        />
      }
    </section>
    <div class="stack">
      <WaitingPairs pairs={@overview.waiting} chosen={pair}/>
      if not @overview.paused.is_empty() { <PausedPairs pairs={@overview.paused}/> }
    </div>
  </div>
}

view CandidatesHeader(overview: Overview, pair_id: Str?) {
  live chosen = overview.waiting.first_where(it => it.id == pair_id)

  <div class="row">
    <h2 id="candidates">
      {overview.candidate_count.with_noun("candidate", "candidates")}
      if @chosen is some(chosen) { " for {names_of(chosen)}" }
    </h2>
    <div class="row end">
      if @chosen is some(chosen) {
        <button
          class="small"
          on.click={
            await Server.pausing.set_any(chosen.id, true)
            router.replace("/matching")
          }
        >
          "Pause this pair"
        </button>
      }
      if pair_id is not none { <a class="button small" href="/matching">"Show all"</a> }
    </div>
  </div>
}

fn why_empty(overview: Overview, pair_id: Str?) -> Str {
  if pair_id is not none and not overview.waiting.any(it => it.id == pair_id) {
    "That pair is no longer waiting."
  } else if overview.waiting.size < 2 {
    "It takes two waiting pairs to make a candidate."
  } else {
    "Whichever way these pairs were crossed, someone would meet a person they know."
  }
}

view CandidateCard(candidate: RankedCrossing) {
  live crossing = candidate.crossing
  live decision = calls.deciding_on(@crossing)

  // The list moves as other people act, so this names the four before it asks them.
  fn propose() {
    detail = "{meetings(@crossing.people)}. Each will be asked if they know their stranger."
    if not await dialog.confirm("Propose this foursome?", detail, accept: "Ask all four") { return }
    number = await Server.proposals.propose(@decision.seen)
    toasts.show("Foursome {number} is proposed.", kind: :success)
    router.replace("/matching")
  }

  <li class="card stack">
    <div class="row">
      <span class="rank">"#{candidate.rank}"</span>
      <h3>"Largest gap: {years(@crossing.largest_gap)}"</h3>
      <button
        class="end small"
        class.primary={candidate.rank == 1}
        aria-label="Propose candidate {candidate.rank}"
        on.click={await propose()}
      >
        "Propose"
      </button>
    </div>
    <CrossingDiagram crossing={@crossing}/>
    <p class="meetings">"{meetings(@crossing.people)}."</p>
  </li>
}
