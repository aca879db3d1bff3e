// The pairs that are waiting, youngest first, with their ages on one scale. That shows who is hard
// to match, and what ages to recruit.
import widgets/relative_time { RelativeTime }
import ../../../share/names { shown }
import ../../../src/pool { WaitingPair }
import ../crossing_diagram { years }
import ../../../src/pausing

pub view WaitingPairs(pairs: [WaitingPair], chosen: Str?) {
  live scale = scale_for(pairs)

  <section class="stack" aria-labelledby="waiting">
    <h2 id="waiting">"{pairs.size.with_noun("pair", "pairs")} waiting"</h2>
    if pairs.is_empty() {
      <p class="empty">"Two friends appear here once each has confirmed the other."</p>
    } else {
      <ul class="waiting">
        for pair in pairs.sorted_by(it => (younger(it), older(it))) {
          <PairRow pair={pair} scale={@scale} is_chosen={pair.id == chosen}/>
        }
      </ul>
    }
  </section>
}

view PairRow(pair: WaitingPair, scale: Scale, is_chosen: Bool) {
  <li>
    <a href="/matching?pair={pair.id}" aria-current={if is_chosen { "true" }}>
      <span class="names">{names_of(pair)}</span>
      <span class="track">
        <span
          class="span"
          style.left="{scale.percent(younger(pair))}%"
          style.right="{100 - scale.percent(older(pair))}%"
        >
          <span class="younger">"{younger(pair)}"</span>
          <span class="older">"{older(pair)}"</span>
        </span>
      </span>
      <small>
        <span class="closest">
          if pair.closest_gap is some(gap) { "Best gap: {years(gap)}" } else { "No candidate yet" }
        </span>
        <span>"Paired " <RelativeTime at={pair.since} is_past={true}/></span>
      </small>
    </a>
  </li>
}

pub view PausedPairs(pairs: [WaitingPair]) {
  <section class="paused stack" aria-labelledby="paused">
    <h2 id="paused">"{pairs.size.with_noun("pair", "pairs")} paused"</h2>
    <ul class="list">
      for pair in pairs {
        <li>
          <div>{names_of(pair)}</div>
          <button
            class="small"
            aria-label="Resume {names_of(pair)}"
            on.click={await Server.pausing.set_any(pair.id, false)}
          >
            "Resume"
          </button>
        </li>
      }
    </ul>
  </section>
}

pub fn names_of(pair: WaitingPair) -> Text {
  "{shown(pair.first.name)} and {shown(pair.second.name)}"
}

fn younger(pair: WaitingPair) -> Int { min(pair.first.age, pair.second.age) }
fn older(pair: WaitingPair) -> Int { max(pair.first.age, pair.second.age) }

data Scale { lowest: Int, highest: Int }

fn scale_for(pairs: [WaitingPair]) -> Scale {
  Scale { lowest: pairs.map(younger).min() else 0, highest: pairs.map(older).max() else 0 }
}

fn Scale.percent(self, age: Int) -> Int {
  if @highest == @lowest { 50 } else { 100 * (age - @lowest) / (@highest - @lowest) }
}
