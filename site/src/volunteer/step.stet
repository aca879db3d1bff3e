// The frame around each step of a volunteer's screen.
import icons { Icon }

pub type Progress = done | current | later

pub table progress(is_reached: Bool, is_done: Bool) -> Progress {
  _     | true => :done
  true  | _    => :current
  false | _    => :later
}

pub view Step(number: Int, title: Str, progress: Progress, children: view()) {
  <li class="step step-{progress.name}" aria-current={if progress is :current { "step" }}>
    <span class="marker" aria-hidden="true">
      if progress is :done { <Icon name={icons.check}/> } else { "{number}" }
    </span>
    <div class="body stack">
      <h2>{title}</h2>
      children()
    </div>
  </li>
}
