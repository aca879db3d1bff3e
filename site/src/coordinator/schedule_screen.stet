// The conversations of every confirmed foursome, starting with those that need attention.
import locale
import widgets/tabs
import ../../../src/schedule { Entry }
import ../layout { Shell }
import ../starts
import ./booking_dialog { BookingDialog }
import ./done_table { DoneTable }
import ./schedule_row { ScheduleRow }
import ./swap_dialog { SwapDialog }

type Tab = open | done

view ScheduleScreen(edit tab: Tab = :open) at "/schedule" in Shell {
  live listed = await Server.schedule.list()
  live started = @listed.entries.filter(it => it.part is :started)
  live coming = @listed.entries.filter(it => it.part is :coming)
  live to_book = @listed.entries.filter(it => it.part is :to_book)
  live done = @listed.entries.filter(it => it.part is :done)

  // A row can move to another part at any time, so its dialogs are kept here.
  var booking: Entry? = none
  var swapping: Entry? = none

  <title>"Schedule"</title>
  <hgroup>
    <h1>"Schedule"</h1>
    <p>{starts.explain(@listed.zone)}</p>
  </hgroup>
  <tabs.Tabs
    id="schedule"
    aria-label="Conversations"
    items={Tab.all}
    selected={@tab}
    on.select={@tab = value}
  >
    view label(it) {
      match it {
        :open => "Not done ({@listed.entries.size - @done.size})"
        :done => "Done ({@done.size})"
      }
    }
  </tabs.Tabs>
  <tabs.Panel id="schedule">
    match @tab {
      :open => <div class="parts stack">
        if not @started.is_empty() {
          <Part title="Started, and not marked done" entries={@started} on.book={@booking = value}/>
        }
        <Part
          title="Coming"
          entries={@coming}
          on.book={@booking = value}
          on.swap={@swapping = value}
        />
        <Part title="Still to book" entries={@to_book} on.book={@booking = value}/>
      </div>
      :done => <DoneTable entries={@done}/>
    }
  </tabs.Panel>
  if @booking is some(entry) {
    <BookingDialog entry={entry} zone={@listed.zone} on.close={@booking = none}/>
  }
  if @swapping is some(entry) {
    <SwapDialog entry={entry} coming={@coming} zone={@listed.zone} on.close={@swapping = none}/>
  }
}

view Part(title: Str, entries: [Entry], on.book: Entry, on.swap: Entry) {
  live groups = by_heading(entries)

  <section class="stack" aria-label={title}>
    <h2>{title}</h2>
    if entries.is_empty() { <p class="muted">"There are none."</p> }
    for heading, group in @groups key heading {
      <div class="card">
        <h3>{heading}</h3>
        <ul class="list">
          for entry in group key (entry.version.number, entry.version.pairing.name) {
            <ScheduleRow entry={entry} on.book={on.book(entry)} on.swap={on.swap(entry)}/>
          }
        </ul>
      </div>
    }
  </section>
}

fn by_heading(entries: [Entry]) -> Map<Text, List<Entry>> {
  var groups = Map<Text, List<Entry>>()
  for entry in entries {
    heading: Text = if entry.start is some(start) {
      locale.date(start.date, style: :full)
    } else {
      "Foursome {entry.version.number}: {entry.order.label}"
    }

    groups.get_or_insert(heading, []).push(entry)
  }

  groups
}
