// The Symptoms screen, which shows the order that they tend to come in before a period.
import page
import extra/data_table
import widgets/list_keys
import widgets/tooltips
import ../rules/patterns { Pattern, current_run_ups, line_up, longest_lead }
import ../state/store
import ./words { in_days }

const columns = [
  data_table.column("symptom", "Symptom"),
  data_table.column("strip", "Days before the period", cell_class: "drawing", has_data: false),
  data_table.column("onset", "Tends to begin"),
  data_table.column("seen", "Periods"),
]

fn lead_label(lead: Int) -> Text {
  if lead == 0 { "On the first day" } else { "{in_days(lead)} before" }
}

pub view Symptoms() {
  live found = line_up(store.shown, store.all_periods, store.facts.pauses)
  live compared = current_run_ups(store.all_periods, store.facts.pauses).size
  live table = data_table.table(@found, pattern => pattern.symptom, columns)

  <section class="card report">
    <hgroup>
      <h2>"What tends to come first"</h2>
      <p>
        "The two weeks before each recent period, laid on top of one another. The stronger a square’s color, the more often you logged that symptom on that day. Paused days are left out, as is all before a fresh start."
      </p>
    </hgroup>
    if @found.is_empty() {
      <p class="empty">
        "Log symptoms as they come. Once a period follows them, they line up here."
      </p>
    } else {
      <Order repeated={@found.filter(pattern => pattern.is_repeated())}/>
      <data_table.Table table={@table} label="Symptoms before a period">
        view cell(pattern, field) {
          match field {
            "symptom" => <span class="name">{pattern.symptom}</span>
            "strip" => <Strip counts={pattern.counts} compared={@compared}/>
            "onset" if pattern.is_repeated() => "{lead_label(pattern.onset)}"
            "onset" => "Too few to say"
            else => "{pattern.seen} of {@compared}"
          }
        }
      </data_table.Table>
      if @table.page_count > 1 { <data_table.Footer table={@table}/> }
      <tooltips.Tooltips/>
    }
  </section>
}

view Order(repeated: List<Pattern>) {
  if repeated.is_empty() { return }
  <ol class="order" aria-label="Usual order">
    for pattern in repeated key pattern.symptom {
      <li>
        <strong class="name">{pattern.symptom}</strong><small>{lead_label(pattern.onset)}</small>
      </li>
    }
    <li><strong>"Period"</strong></li>
  </ol>
}

view Strip(counts: List<Int>, compared: Int) {
  var id = page.uuid()

  // The Tab key stops at just one square of a strip, and the arrows move along it.
  var tab_stop: Size = longest_lead

  fn move_by_key(event: KeyEvent) {
    move = list_keys.move_for(event.key, :row) else return
    event.prevent_default()
    position = list_keys.item_after(move, @tab_stop, counts.size, :stop, _ => true) else return
    Window.focus("square-{@id}-{position}")
  }

  <div class="strip" on.keydown={move_by_key(event)}>
    for position in 0..=longest_lead {
      lead = longest_lead - position
      share = 100 * counts[lead] / max(compared, 1)
      reading = "{lead_label(lead)}: {counts[lead]} of {compared}"
      <span
        id="square-{@id}-{position}"
        role="img"
        aria-label={reading}
        data-tip={reading}
        class.logged={counts[lead] > 0}
        class.strong={share > 60}
        tabindex={if position == @tab_stop { 0 } else { -1 }}
        on.focus={@tab_stop = position}
      >
        <span class="shade" style.opacity={F64(share) / 100.0}></span>
        <small>"{lead}"</small>
      </span>
    }
  </div>
}
