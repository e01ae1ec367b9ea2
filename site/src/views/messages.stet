// The toasts, which keep clear of the day that she tapped, so that they can't take her next tap.
import page
import widgets/toasts
import ../rules/days { Day }
import ../state/edits
import ./pause_form

// In a wider window they're beside the calendar, and cover none of it.
const narrow = "(width < 46rem)"

var tapped_day: Day? = none

pub fn keep_clear_of(day: Day) { @tapped_day = day }

pub view Messages() {
  var is_at_top = false
  live is_showing_a_tap = edits.mark_with_undo.running or pause_form.offer_to_end.running

  // They take the half of the window that the day isn't in, even if she scrolls meanwhile.
  task follow_the_day {
    run while @is_showing_a_tap
    restart on @tapped_day

    @is_at_top = false
    day = @tapped_day else return
    while not Window.matches_media(narrow) { await Window.wait_for(["resize"]) }
    await page.watch_rect("#day-{day}", found => {
      @is_at_top = found is some(box) and box.y + box.height / 2.0 > F64(Window.size().1) / 2.0
    })
  }

  <toasts.ToastList class.at-top={@is_showing_a_tap and @is_at_top}/>
}
