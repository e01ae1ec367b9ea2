// Lists her pauses, newest first, with the buttons that make and change them.
import widgets/dialog
import widgets/toasts
import ../rules/pause_ending { suggest_for_pause_button }
import ../rules/pauses { Pause }
import ../state/clock
import ../state/edits
import ../state/store
import ./pause_form { ask_to_add, ask_to_begin, ask_to_change, ask_to_end, reason_for }
import ./words { pause_dates }

action ask_to_remove(pause: Pause) {
  skip if running

  if await dialog.confirm(
    "Remove the pause for {pause_dates(pause)}?",
    detail: "All that you logged on its days stays, and will count like any other day’s.",
    accept: "Remove it",
    is_destructive: true,
  ) {
    if not edits.remove_pause(pause) { toasts.show(reason_for(:gone), kind: :error) }
    Window.focus("begin-or-end")
  }
}

pub view PauseList() {
  live listed =
    store.facts.pauses.map((number, pause) => (number, pause)).sorted_by(it => -it.1.first)

  fn begin_or_end() {
    today = clock.refresh()
    if store.running_pause is some(pause) {
      ask_to_end(pause, suggest_for_pause_button(store.facts, pause, today))
    } else {
      ask_to_begin(today)
    }
  }

  <section class="card pauses" aria-label="Pauses">
    <header>
      <hgroup>
        <h2>"Pauses"</h2>
        <p>"For a time without your ordinary cycles. You can still log each day."</p>
      </hgroup>
      <div class="row">
        <button id="begin-or-end" on.click={begin_or_end()}>
          if store.running_pause is none { "Begin a pause" } else { "End the pause" }
        </button>
        <button on.click={ask_to_add()}>"Add a past pause"</button>
      </div>
    </header>
    if not @listed.is_empty() {
      <ul class="list">
        for (number, pause) in @listed key number { <PauseRow pause={pause}/> }
      </ul>
    }
  </section>
}

view PauseRow(pause: Pause) {
  live dates = pause_dates(pause)

  <li>
    <div class="dates">{@dates}<small>{pause.ending?.sequel.label else "Still on"}</small></div>
    <button
      class="small"
      aria-label="Change the pause for {@dates}"
      on.click={ask_to_change(pause)}
    >
      "Change"
    </button>
    <button
      class="small"
      aria-label="Remove the pause for {@dates}"
      on.click={ask_to_remove(pause)}
    >
      "Remove"
    </button>
  </li>
}
