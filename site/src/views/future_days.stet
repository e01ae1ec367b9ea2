// Points out bleeding or spotting on a day that hasn't come, and offers to clear it.
import widgets/dialog
import widgets/toasts
import ../rules/days { Day }
import ../state/clock
import ../state/edits
import ../state/store
import ./words { full_date }

// This asks first, since the clock may be behind and the day real.
action ask_to_clear(day: Day) {
  skip if running

  today = clock.refresh()
  if day <= today { return }

  detail = "This device says that today is {full_date(today)}. If that’s wrong, put its date right instead. "
    + "Clearing the day can’t be undone. Its symptoms and note will stay."

  if await dialog.confirm(
    "Clear {full_date(day)}?",
    detail: detail,
    accept: "Clear it",
    is_destructive: true,
  ) {
    edits.clear_future_day(day)
    if day <= clock.today {
      toasts.show("{full_date(day)} has now come, so it wasn’t cleared.")
    }
  }
}

pub view FutureDaysNotice() {
  marked = store.future_days else return

  <div class="banner future-days" role="status">
    <span>
      <strong>"{full_date(marked.latest)} is marked, but hasn’t come yet. "</strong>
      if marked.others > 0 {
        "The same goes for {marked.others.with_noun("other day", "other days")}. "
      }
      "Please check this device’s date."
    </span>
    <button class="small" on.click={ask_to_clear(marked.latest)}>
      "Clear {full_date(marked.latest)}"
    </button>
  </div>
}
