// Says when the next period is likely to start, and what that's based on.
import icons { Icon }
import ../rules/cycles { Cycle, typical_longest, typical_shortest }
import ../rules/days { Span }
import ../rules/forecast { margin }
import ../rules/pause_ending { suggest_for_pause_button }
import ../rules/pauses { Pause }
import ../state/clock
import ../state/store
import ./dial { Dial, EmptyDial }
import ./pause_form { ask_to_end }
import ./words { date_range, full_date, in_days, pause_dates, range_of_days }

pub view Outlook() {
  <section class="card outlook" aria-label="Next period">
    if store.latest_pause is some(pause) {
      <Paused pause={pause}/>
    } else if store.all_periods.last() is some(latest) {
      <Prospect latest={latest}/>
    } else {
      <Welcome/>
    }
  </section>
}

view Paused(pause: Pause) {
  fn end() {
    ask_to_end(pause, suggest_for_pause_button(store.facts, pause, clock.refresh()))
  }

  <div class="on-hold">
    <span class="emblem"><Icon name={icons.pause}/></span>
    <hgroup>
      if pause.ending is none {
        <h2>"Paused since {full_date(pause.first)}"</h2>
        <p>"You can log days as usual. There’s no window until a period starts after the pause."</p>
        <button class="small" on.click={end()}>"End the pause"</button>
      } else {
        <h2>"Waiting for a period"</h2>
        <p>
          "Your pause ({pause_dates(pause)}) is over. There’ll be a window once a period starts."
        </p>
      }
    </hgroup>
  </div>
}

view Prospect(latest: Span) {
  <div class="prospect">
    // The latest period is in the future only if the device's date has gone back.
    if latest.last <= clock.today {
      <Dial period={latest} window={store.forecast?.window} today={clock.today}/>
    }
    <hgroup>
      if store.forecast is some(forecast) {
        <p>
          if forecast.window.last < clock.today {
            "Next period was expected"
          } else {
            "Next period likely to start"
          }
        </p>
        <h2 class="window">{date_range(forecast.window)}</h2>
        <p class="timing">{timing(forecast.window, clock.today)}</p>
      } else {
        <h2>"No window for now"</h2>
        <p>"This bleeding has run too close to when the next period would be due."</p>
      }
    </hgroup>
  </div>
  if store.forecast is some(forecast) {
    <p class="basis">
      {explain(forecast.basis)}
      if not store.queried.is_empty() { " A long cycle is queried below." }
    </p>
  }
}

fn timing(window: Span, today: Int) -> Text {
  if today < window.first {
    return "In {range_of_days(window.first - today, window.last - today)}"
  }

  if today <= window.last { return "You’re in the window now" }
  "That ended {in_days(today - window.last)} ago. If you bled and didn’t log it, you can still add the days."
}

fn explain(basis: [Cycle]) -> Text {
  lengths = basis.map(cycle => cycle.length())
  (some(shortest), some(longest)) = (lengths.min(), lengths.max())
    else return "None of your cycles count yet, so this uses the typical {range_of_days(typical_shortest, typical_longest)}."

  recent = basis.size.with_noun("recent cycle", "recent cycles")
  "From {recent} of {range_of_days(shortest, longest)}, give or take {in_days(margin(basis.size))}."
}

view Welcome() {
  <div class="welcome">
    <EmptyDial/>
    <h2>"Begin with your last period"</h2>
    <ul>
      <li>
        <Icon name={icons.droplet}/>
        "Tap the days you bled. Earlier periods help too, if you remember them."
      </li>
      <li>
        <Icon name={icons.calendar_range}/>
        "A likely window for the next one is shaded, and learns from each cycle."
      </li>
      <li>
        <Icon name={icons.lock}/>
        "Everything stays in this browser. There’s no account, and nothing is sent."
      </li>
    </ul>
    <button class="primary" on.click={store.show_sample(true)}>"Explore a sample diary"</button>
  </div>
}
