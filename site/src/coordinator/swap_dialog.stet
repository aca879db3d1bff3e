// Asks which conversation to swap starts with, and then shows both new starts.
import calls { Seen }
import text_search
import widgets/combobox
import widgets/dialog
import widgets/toasts
import ../../../src/bookings
import ../../../src/schedule { Entry }
import ../starts
import ./schedule_row { Names, names_of, names_to_search }

// `coming` follows the server. `entry` and `picked` are copies from when each was chosen, so a swap
// gives the starts that were shown, or else is refused.
pub view SwapDialog(entry: Entry, coming: [Entry], zone: Str, on.close) {
  var picked: Entry? = none
  live title = "Swap {names_of(entry)}'s conversation"
  live others = coming.filter(it => {
    it.version.number != entry.version.number or it.version.pairing != entry.version.pairing
  })

  fn swap(other: Entry) {
    // allow(unchecked-edit): no refresh changes those copies.
    await Server.bookings.swap(Seen.of(entry.version), Seen.of(other.version))
    toasts.show("The two starts are swapped.", kind: :success)
    await on.close()
  }

  <dialog.Dialog aria-label={@title} on.close={on.close()}>
    <div class="swap stack">
      <h2>{@title}</h2>
      if @picked is some(other) {
        <form on.submit={await swap(other)}>
          <ul class="list new-starts">
            <NewStart entry={entry} taken_from={other}/>
            <NewStart entry={other} taken_from={entry}/>
          </ul>
          <p class="muted">{starts.explain(zone)}</p>
          <footer>
            <button class="primary">"Swap them"</button>
            <button type="button" autofocus on.click={@picked = none}>"Pick another"</button>
            <button type="button" on.click={on.close()}>"Close"</button>
          </footer>
        </form>
      } else {
        if @others.is_empty() {
          <p>"There's no other coming conversation to swap it with."</p>
        } else {
          <p>"It's booked for {start_of(entry)}. Pick the one to swap it with."</p>
          <Picker entries={@others} on.pick={@picked = value} on.close={on.close()}/>
        }
        <p class="muted">{starts.explain(zone)}</p>
        <div class="row">
          <button type="button" class="end" on.click={on.close()}>"Close"</button>
        </div>
      }
    </div>
  </dialog.Dialog>
}

view Picker(entries: [Entry], on.pick: Entry, on.close) {
  var search = ""
  live found = entries.filter(it => {
    words = "{start_of(it)} {names_to_search(it)} foursome {it.version.number}"
    text_search.contains(words, @search.trim())
  })

  live list = combobox.choices(@found, mode: :always_open, on.pick: on.pick(value))

  // Stet warns of lost text when any other type of field goes, and a Combobox can't have this one.
  // Left to itself, it would take Escape to clear its text.
  <input
    type="search"
    role="combobox"
    aria-label="Swap with"
    placeholder="Search by name or day"
    autocomplete="off"
    data-never-store=""
    autofocus
    value={edit @search}
    aria-autocomplete="list"
    aria-expanded="true"
    aria-controls={@list.id}
    aria-activedescendant={@list.active_id}
    on.input={@list.start_over()}
    on.keydown={_ = @list.press(event)}
    on.keydown.escape.prevent={on.close()}
  />
  <combobox.Listbox list={@list} no_options="No matches" popup_label="Coming conversations">
    view row(it) {
      <div class="choice">
        <strong class="start">{start_of(it)}</strong>
        <Whose entry={it}/>
      </div>
    }
  </combobox.Listbox>
}

view NewStart(entry: Entry, taken_from: Entry) {
  <li>
    <div class="choice">
      <Whose entry={entry}/>
      <strong class="start">"Moves to {start_of(taken_from)}"</strong>
      <small class="under">"From {start_of(entry)}"</small>
    </div>
  </li>
}

view Whose(entry: Entry) {
  <span class="whose"><Names entry={entry}/> ", in foursome {entry.version.number}"</span>
}

fn start_of(entry: Entry) -> Text {
  starts.in_words(entry.start else panic("a coming conversation has a start"))
}
