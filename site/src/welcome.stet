// What a visitor sees: what the study is, beside the form to sign in or join.
import icons { Icon }
import ../../share/seats { Four }
import ../../src/crossing { Crossing, Person }
import ./crossing_diagram { CrossingDiagram }
import ./layout { app_name }
import ./sign_in { SignInForm }

pub view Welcome() {
  <main class="welcome">
    <hgroup>
      <h1>{app_name}</h1>
      <p>
        "We study how adults talk with people they know, and with people they don't. Sign up with a friend, and you'll each have two conversations."
      </p>
    </hgroup>
    <div class="form"><SignInForm/></div>
    <div class="about stack">
      <figure class="card stack">
        <CrossingDiagram crossing={example()}/>
        <figcaption class="meetings">
          "Two pairs of friends exchange partners. Maya talks with her friend Jon, and with Leo, a stranger who is about Jon's age. Either may come first."
        </figcaption>
      </figure>
      <ol>
        <li>"Enter your age, and confirm your friend."</li>
        <li>"We propose a stranger, and you say whether you already know them."</li>
        <li>"Once all four of you say that you don't, a coordinator confirms."</li>
      </ol>
      <p class="privacy muted">
        <Icon name={icons.shield_check}/>
        "No scans or health details are kept here, and only coordinators see your age."
      </p>
    </div>
  </main>
}

fn example() -> Crossing {
  Crossing {
    upper_pair: "",
    lower_pair: "",
    people: Four {
      a: Person { id: "", name: "Maya", age: 28 },
      b: Person { id: "", name: "Jon", age: 35 },
      c: Person { id: "", name: "Leo", age: 36 },
      d: Person { id: "", name: "Ada", age: 28 },
    },
    gaps: Four { a: 1, b: 0, c: 0, d: 1 },
    largest_gap: 1,
  }
}
