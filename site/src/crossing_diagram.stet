// Draws a crossing. Friends are side by side, each diagonal joins two strangers, and each upright
// joins someone to the person they replace, with the gap between their ages.
import ../../share/names { shown }
import ../../share/seats { Four, Seat }
import ../../src/crossing { Crossing, Person }

pub fn years(gap: Int) -> Text { gap.with_noun("year", "years") }

pub fn meetings(people: Four<Person>) -> Text {
  "{shown(people.a.name)} meets {shown(people.c.name)}, and {shown(people.b.name)} meets {shown(people.d.name)}"
}

// `note` draws whatever goes under each person's name.
pub view CrossingDiagram(crossing: Crossing, note: view(Seat) = view(_seat) {}) {
  live people = crossing.people

  <div class="crossing" role="group" aria-label={meetings(@people)}>
    <Seated person={@people.a} tone={:upper}>note(:a)</Seated>
    <span class="friends">"friends"</span>
    <Seated person={@people.b} tone={:upper}>note(:b)</Seated>

    // D replaces A as B's partner, so the left gap is B's.
    <Gap gap={crossing.gaps.b}/>
    <svg viewBox="0 0 10 10" preserveAspectRatio="none" aria-hidden="true">
      <path d="M0 0L10 10M10 0L0 10" vector-effect="non-scaling-stroke"/>
    </svg>
    <Gap gap={crossing.gaps.a}/>

    <Seated person={@people.d} tone={:lower}>note(:d)</Seated>
    <span class="friends">"friends"</span>
    <Seated person={@people.c} tone={:lower}>note(:c)</Seated>
  </div>
}

type Tone = upper | lower

view Seated(person: Person, tone: Tone, children: view()) {
  <div class="seated seated-{tone.name}">
    <span class="age" title="Age">"{person.age}"</span>
    <div><span class="name">{shown(person.name)}</span>children()</div>
  </div>
}

view Gap(gap: Int) {
  <div class="gap">
    <span>
      if gap == 0 { "same age" } else { "{years(gap)} apart" }
    </span>
  </div>
}
