// The open day's flow, symptoms and note. Each change is saved as it's made.
import locale
import text_search
import widgets/combobox
import ../rules/days { Day, Span, date_of }
import ../rules/diary { common_symptoms }
import ../rules/pause_ending { suggest_for_day_button }
import ../rules/pauses { has_paused_day, is_paused }
import ../rules/periods { Flow }
import ../state/clock
import ../state/edits
import ../state/store
import ./pause_form { ask_to_end }
import ./words { in_days }

pub view DayPanel(day: Day) {
  live note = store.shown.note_on(day)

  <section id="day-panel" class="card panel" aria-label="The open day">
    <hgroup>
      <h2>{locale.date(date_of(day), :full)}</h2>
      <p>{place_of(day)}</p>
    </hgroup>
    <FlowPicker day={day}/>
    <div class="symptoms" role="group" aria-label="Symptoms">
      <h3>"Symptoms"</h3>
      for name in common_symptoms {
        is_present = @note.symptoms.has(name)
        <button aria-pressed={is_present} on.click={edits.set_symptom(day, name, not is_present)}>
          {name}
        </button>
      }
    </div>
    <OwnSymptoms day={day} names={@note.symptoms.filter(name => not common_symptoms.has(name))}/>
    <label>
      "Note"
      // Some browsers check spelling by sending the text to a server.
      <textarea
        rows="3"
        spellcheck="false"
        value={@note.text}
        on.input={edits.set_text(day, value)}
      ></textarea>
    </label>
  </section>
}

fn place_of(day: Day) -> Text {
  when = match clock.today - day {
    0 => "Today"
    1 => "Yesterday"
    gap if gap < 0 => "Still to come"
    gap => "{in_days(gap)} ago"
  }

  if is_paused(day, store.facts.pauses) { return "{when} · Paused" }
  period = store.all_periods.last_where(it => it.first <= day) else return when
  if has_paused_day(Span { first: period.first, last: day }, store.facts.pauses) { return when }
  "{when} · Cycle day {day - period.first + 1}"
}

view FlowPicker(day: Day) {
  live chosen = store.facts.flow_on(day)

  <div class="flows" role="group" aria-label="Bleeding">
    <h3>"Bleeding"</h3>
    for flow in Flow.all {
      <button class="plain" aria-pressed={flow == @chosen} on.click={edits.set_flow(day, flow)}>
        <span class="drop drop-{flow.name}"></span>
        {flow.label}
      </button>
    }
    if @chosen == :spotting { <p>"Spotting is kept, but it never starts a new cycle."</p> }
    if @chosen.is_bleeding { <NonPeriodSwitch day={day}/> }
    if @chosen.is_bleeding and is_paused(day, store.facts.pauses) {
      <p class="starts-none" role="status">
        "Bleeding on a paused day is kept, but it starts no period."
        if store.running_pause_on(day) is some(pause) {
          <button
            class="small"
            on.click={ask_to_end(pause, suggest_for_day_button(store.facts, pause, day))}
          >
            "End the pause"
          </button>
        }
      </p>
    }
  </div>
}

view NonPeriodSwitch(day: Day) {
  <div class="switch">
    <label>
      <input
        type="checkbox"
        role="switch"
        aria-describedby="non-period-hint"
        checked={store.facts.non_periods.has(day)}
        disabled={day > clock.today}
        on.change={edits.set_non_period(day, checked)}
      />
      "Not a period"
    </label>
    <p id="non-period-hint">"Keeps this day’s bleeding, but leaves it out of your periods."</p>
  </div>
}

view OwnSymptoms(day: Day, names: List<Text>) {
  var search = ""
  live offered = store.shown.own_symptoms()
    .filter(name => not names.has(name) and text_search.contains(name, @search))

  // In a MultiSelect, Enter takes the first option unless the arrows have moved on. So her own
  // words come first, unseen. They have no value, so that they can't be taken for a chip's.
  live as_typed = combobox.Option { value: "", label: @search }

  fn choose(wanted: List<Text>) {
    for name in names {
      if not wanted.has(name) { edits.set_symptom(day, name, false) }
    }

    for name in wanted { edits.set_symptom(day, name, true) }
  }

  <combobox.MultiSelect
    aria-label="Other symptoms"
    placeholder="Add your own…"
    spellcheck="false"
    allows_custom={true}
    chosen={names.map(as_option)}
    options={if @offered.is_empty() { [] } else { [@as_typed] + @offered.map(as_option) }}
    on.search={@search = value}
    on.change={choose(value.map(option => option.label))}
  >
    view row(option) {
      <span class.as-typed={option.value.is_empty()}>{option.label}</span>
    }
  </combobox.MultiSelect>
}

fn as_option(name: Text) -> combobox.Option { combobox.Option { value: name, label: name } }
