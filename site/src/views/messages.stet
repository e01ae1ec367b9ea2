// What she's told after a tap or an answer, and where. state/offers.stet says when a message goes.
import page
import widgets/toasts
import ../rules/cycles { Answer, Cycle }
import ../rules/days { Day }
import ../rules/pause_ending { suggest_for_day_button }
import ../rules/periods { Flow }
import ../state/edits
import ../state/offers
import ../state/store
import ./pause_form { ask_to_end }
import ./words { short_date }

// In a wider window the messages are beside the calendar, and cover none of it. This has to match
// the width at which style.css gives .diary a second column.
const narrow = "(width < 46rem)"

// A tap's messages keep clear of this day, so that they can't take her next tap.
var tapped_day: Day? = none

pub fn mark_by_tap(day: Day, flow: Flow) {
  @tapped_day = day
  mark_with_undo(day, flow)
  if flow.is_bleeding { offer_to_end_pause(day) }
}

// A tap on the calendar is easy to make by accident, so the latest one can be undone.
action mark_with_undo(day: Day, flow: Flow) {
  restart if running

  (before, was_non_period) = (store.facts.flow_on(day), store.facts.non_periods.has(day))
  edits.set_flow(day, flow)
  date = short_date(day)
  news = if flow == :dry { "Cleared {date}" } else { "Marked bleeding on {date}" }
  if await offers.make(:undo_tap, news) { edits.put_back(day, before, was_non_period) }
}

// The day panel says this too, but on a phone it's out of sight of the calendar.
action offer_to_end_pause(day: Day) {
  restart if running

  if store.running_pause_on(day) is none { return }
  if await offers.make(:end_pause, "Bleeding during a pause starts no period") {
    // She may have ended or removed it meanwhile.
    pause = store.running_pause_on(day) else return
    ask_to_end(pause, suggest_for_day_button(store.facts, pause, day))
  }
}

pub action answer_with_undo(cycle: Cycle, answer: Answer) {
  restart if running

  edits.set_answer(cycle, answer)
  effect = if answer == :real { "now counts toward" } else { "is left out of" }
  news = "The {cycle.length()}-day cycle {effect} predictions"
  if await offers.make(:undo_answer, news) { edits.set_answer(cycle, none) }
}

pub view Messages() {
  var is_at_top = false
  live is_showing_a_tap = mark_with_undo.running or offer_to_end_pause.running

  // They take the half of the window that the day isn't in, even if she scrolls meanwhile.
  task follow_the_day {
    run while @is_showing_a_tap
    restart on @tapped_day

    @is_at_top = false
    day = @tapped_day else return
    while not Window.matches_media(narrow) { await Window.wait_for(["resize"]) }
    await page.watch_rect("#day-{day}", found => {
      @is_at_top = found is some(box) and box.y + box.height / 2.0 > F64(Window.size().1) / 2.0
    })
  }

  <toasts.ToastList class.at-top={@is_showing_a_tap and @is_at_top}/>
}
