// Ten unbroken weeks, so that a period or a window isn't cut in two by the end of a month.
import icons { Icon }
import locale
import ../rules/days { Day, date_of }
import ../rules/pauses { is_paused }
import ../rules/periods { Flow }
import ../state/clock
import ../state/cursor
import ../state/store
import ./messages { mark_by_tap }
import ./words { full_date, short_date }

table TapMode | label: Str      | hint: Str {
  bleeding    | "Mark bleeding" | "Tap the days you bled. To clear one, tap to open it, then tap again."
  notes       | "Add notes"     | "Tap a day to add spotting, symptoms or a note."
}

var mode = TapMode.bleeding

table step_for(key: Str) -> Int? {
  "ArrowLeft"  => -1
  "ArrowRight" => 1
  "ArrowUp"    => -7
  "ArrowDown"  => 7
  "PageUp"     => -28
  "PageDown"   => 28
  else         => none
}

// The Tab key stops at just one day. That's the open one, unless it has been scrolled away.
live tab_stop = cursor.open_day.clamp(cursor.days_shown.first, cursor.days_shown.last)

pub fn focus_day(day: Int) {
  cursor.open(day)
  Window.focus("day-{cursor.open_day}")
}

pub view Calendar() {
  live shown = cursor.days_shown

  // The day that she last tapped or moved to. Only that one can be cleared, so that looking at a
  // day can't erase it, even if the page had already opened it.
  var picked: Day? = none

  fn tap(day: Day) {
    was_picked = @picked == day and day == cursor.open_day
    cursor.open(day)
    @picked = day
    if @mode == :notes {
      Window.scroll_into_view("day-panel")
    } else if store.facts.flow_on(day) == :dry {
      mark_by_tap(day, :medium)
    } else if was_picked {
      mark_by_tap(day, :dry)
    }
  }

  fn move_by_key(event: KeyEvent) {
    step = step_for(event.key) else return
    event.prevent_default()
    focus_day(@tab_stop + step)
    @picked = cursor.open_day
  }

  <section class="card calendar" aria-label="Calendar">
    <header>
      <h2>"{short_date(@shown.first)} – {full_date(@shown.last)}"</h2>
      <button class="ghost icon" aria-label="Earlier weeks" on.click={cursor.scroll(-4)}>
        <Icon name={icons.chevron_up}/>
      </button>
      <button class="ghost icon" aria-label="Later weeks" on.click={cursor.scroll(4)}>
        <Icon name={icons.chevron_down}/>
      </button>
      <button class="small" on.click={cursor.go_to_today()}>"Today"</button>
    </header>
    <ModeSwitch/>
    <div class="weeks" on.keydown={move_by_key(event)}>
      for offset in 0..7 {
        <span class="weekday" aria-hidden="true">
          {locale.date(date_of(@shown.first + offset), :short_weekday)}
        </span>
      }
      for number in @shown.first..=@shown.last {
        if Day.of(number) is some(day) {
          <DayButton day={day} on.tap={tap(day)}/>
        } else {
          <span></span>
        }
      }
    </div>
    <Legend/>
  </section>
}

view ModeSwitch() {
  <div class="mode">
    <div class="segmented" role="group" aria-label="What a tap does">
      for choice in TapMode.all {
        <button aria-pressed={choice == @mode} on.click={@mode = choice}>{choice.label}</button>
      }
    </div>
    <p>{@mode.hint}</p>
  </div>
}

view DayButton(day: Day, on.tap) {
  live date = date_of(day)
  live flow = store.facts.flow_on(day)
  live period = store.all_periods.last_where(it => it.has(day))
  live window = if store.forecast?.window is some(likely) and likely.has(day) {
    likely
  } else {
    none
  }

  live band = @period else @window

  <button
    id="day-{day}"
    class="day flow-{@flow.name}"
    class.in-period={@period is not none}
    class.in-window={@window is not none}
    class.paused={is_paused(day, store.facts.pauses)}
    class.band-start={@band?.first == day}
    class.band-end={@band?.last == day}
    class.odd-month={@date.month % 2 == 1}
    class.open={day == cursor.open_day}
    aria-label={describe(day, @flow, @window is not none)}
    aria-current={if day == clock.today { "date" }}
    disabled={day > clock.today}
    tabindex={if day == @tab_stop { 0 } else { -1 }}
    on.click={on.tap()}
  >
    <span class="disc">
      if day == clock.today {
        <small>"Today"</small>
      } else if names_its_month(day) {
        <small>{locale.date(@date, :short_month)}</small>
      }
      <span class="date">"{@date.day}"</span>
      if store.facts.non_periods.has(day) { <NonPeriodMark/> }
      if store.shown.notes.has(day) { <span class="noted"></span> }
    </span>
  </button>
}

view NonPeriodMark() {
  <span class="non-period"><Icon name={icons.ban}/></span>
}

// If the first of a month says "Today", the second has the month's name.
fn names_its_month(day: Day) -> Bool {
  of_month = date_of(day).day
  of_month == 1 or (of_month == 2 and day == clock.today + 1) or day == cursor.days_shown.first
}

fn describe(day: Day, flow: Flow, is_in_window: Bool) -> Text {
  var parts: List<Text> = [full_date(day)]
  if flow != :dry { parts.push(flow.name) }
  if store.facts.non_periods.has(day) { parts.push("not a period") }
  if store.shown.notes.has(day) { parts.push("has notes") }
  if is_paused(day, store.facts.pauses) { parts.push("paused") }
  if is_in_window { parts.push("likely start") }
  parts.join(", ")
}

view Legend() {
  <ul class="legend" aria-label="Key">
    for flow in Flow.all if flow != :dry {
      <li class="flow-{flow.name}"><span class="disc"></span>{flow.label}</li>
    }
    <li><NonPeriodMark/>"Not a period"</li>
    <li><span class="noted"></span>"Notes"</li>
    <li><span class="swatch"></span>"Likely start"</li>
    <li><span class="swatch hatched"></span>"Paused"</li>
  </ul>
}
