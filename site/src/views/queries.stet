// Asks about a cycle that's long enough to hide a period that wasn't logged.
import ../rules/cycles { Answer, Cycle }
import ../state/store
import ./calendar { focus_day }
import ./messages
import ./words { from_and_to }

pub table answer_label(answer: Answer) -> Str {
  :missed_entry => "I missed logging a period"
  :one_off      => "It was a one-off: leave it out"
  :real         => "It’s right: count it"
}

pub view Queries() {
  if store.queried.last() is some(cycle) {
    <Query key={cycle.start} cycle={cycle} others={store.queried.size - 1}/>
  }
}

view Query(cycle: Cycle, others: Int) {
  <section class="card query" aria-label="A possible missed entry">
    <h2>"Did you miss an entry?"</h2>
    <p>
      "{from_and_to(cycle.start, cycle.next_start)} is {cycle.length()} days, where {store.usual} is usual. "
      "It won’t affect predictions until you say, unless your usual length grows."
    </p>
    for answer in Answer.all {
      <button on.click={messages.answer_with_undo(cycle, answer)}>{answer_label(answer)}</button>
    }
    <button class="link" on.click={focus_day(cycle.start + store.usual)}>
      "Go to the gap to fill it in"
    </button>
    if others > 0 { <small>"{others} more to check after this one"</small> }
  </section>
}
