// Asks for a conversation's start, to book it or to move it.
import calls { Seen }
import widgets/dialog
import widgets/toasts
import ../../../share/conversations { LocalStart }
import ../../../src/bookings
import ../../../src/schedule { Entry }
import ../layout { Field }
import ../starts
import ./schedule_row { names_of }

pub view BookingDialog(entry: Entry, zone: Str, on.close) {
  live verb = if entry.start is none { "Book" } else { "Move" }
  live title = "{@verb} {names_of(entry)}'s conversation"

  fn save(start: LocalStart) {
    // allow(unchecked-edit): it's a copy from when the dialog opened, which no refresh changes.
    await Server.bookings.book(Seen.of(entry.version), start)
    toasts.show("It's booked for {starts.in_words(start)}.", kind: :success)
    await on.close()
  }

  <dialog.Dialog aria-label={@title} on.close={on.close()}>
    // What was typed for one conversation mustn't come back for another.
    // allow(unchecked-edit): the call takes a Seen of the conversation that these fields show.
    <form data-never-store="" on.submit={await save(form)}>
      <h2>{@title}</h2>
      if entry.start is some(start) { <p>"It's booked for {starts.in_words(start)}."</p> }
      <Field
        label="Day"
        name="date"
        type="date"
        required
        value={entry.start.map(it => "{it.date}") else ""}
      />
      <Field label="Start" name="time" type="time" required value={entry.start?.clock() else ""}/>
      <p class="muted">{starts.explain(zone)}</p>
      <footer>
        <button class="primary">"{@verb} it"</button>
        <button type="button" on.click={on.close()}>"Close"</button>
      </footer>
    </form>
  </dialog.Dialog>
}
