// A conversation that isn't done, and what a coordinator can do with it.
import calls
import widgets/dialog
import widgets/toasts
import ../../../share/names { plain, shown }
import ../../../src/bookings
import ../../../src/schedule { Entry, Talker }
import ../starts

pub view ScheduleRow(entry: Entry, on.book, on.swap) {
  live names = names_of(entry)
  live kind = entry.version.pairing.kind
  live decision = calls.deciding_on(entry.version)

  fn cancel(when: Str) {
    var detail: Text = "It's booked for {when}."
    if @kind == entry.order.first {
      detail += " This also cancels the foursome's two conversations between {entry.order.second.name}s, if they're booked."
    }

    title = "Cancel {@names}'s conversation?"
    if await dialog.confirm(
      title,
      detail,
      accept: "Cancel it",
      decline: "Keep it",
      is_destructive: true,
    ) {
      await Server.bookings.cancel(@decision.seen)
      toasts.show("The conversation is canceled.", kind: :success)
    }
  }

  fn mark_done(when: Str) {
    (title, detail) =
      ("Mark {@names}'s conversation done?", "It was booked for {when}. This is final.")
    if await dialog.confirm(title, detail, accept: "It's done", decline: "Not yet") {
      await Server.bookings.mark_done(@decision.seen)
      toasts.show("The conversation is marked done.", kind: :success)
    }
  }

  <li class="conversation">
    if entry.start is some(start) { <strong class="clock">{start.clock()}</strong> }
    <div class="about">
      <Names entry={entry}/>
      <small class="under">"Between {@kind.name}s, in foursome {entry.version.number}"</small>
    </div>
    <div class="row buttons">
      if entry.start is some(start) {
        when = starts.in_words(start)
        if entry.part is :started {
          <button class="primary" aria-label="Mark done: {@names}" on.click={await mark_done(when)}>
            "Mark done"
          </button>
        }
        <button aria-label="Move {@names}" on.click={on.book()}>"Move"</button>
        if entry.part is :coming {
          <button aria-label="Swap {@names}" on.click={on.swap()}>"Swap"</button>
        }
        <button class="ghost" aria-label="Cancel {@names}" on.click={await cancel(when)}>
          "Cancel"
        </button>
      } else {
        <button aria-label="Book {@names}" on.click={on.book()}>"Book"</button>
      }
    </div>
  </li>
}

pub fn names_of(entry: Entry) -> Text { "{shown(entry.one.name)} and {shown(entry.other.name)}" }

// `names_of` may have marks in it that nobody types.
pub fn names_to_search(entry: Entry) -> Text {
  "{plain(entry.one.name)} and {plain(entry.other.name)}"
}

pub view Names(entry: Entry) {
  <span class="names"><Name talker={entry.one}/> " and " <Name talker={entry.other}/></span>
}

view Name(talker: Talker) {
  {shown(talker.name)}
  if not talker.warning.is_empty() { " " <strong class="warning">"({talker.warning})"</strong> }
  if talker.is_unmailed { " " <span class="badge warning">"Not mailed"</span> }
}
