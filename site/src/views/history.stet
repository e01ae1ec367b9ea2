// The Cycles screen, which lists every measured cycle and says whether predictions use it.
import fields
import icons { Icon }
import locale
import time { Date }
import extra/data_table
import widgets/menus
import ../rules/cycles { Answer, Cycle, Standing, recent_counted, usual_period }
import ../rules/days { date_of }
import ../state/edits
import ../state/store
import ./calendar { focus_day }
import ./queries { answer_label }
import ./words { full_date, in_days, range_of_days }

// Each period has a row. The latest has no cycle yet, and so no length or standing.
data Row { cycle: Cycle?, start: Date, length: Int?, bleeding: Int, standing: Standing? }
pub Row is fields.Fields

const columns = [
  data_table.column("start", "Started"),
  data_table.column("length", "Cycle"),
  data_table.column("bleeding", "Period"),
  data_table.column("bar", "Day by day", cell_class: "drawing", has_data: false),
  data_table.column("standing", "In predictions"),
  data_table.actions_column("Change"),
]

// A longer cycle than this fills its bar, so that one pregnancy doesn't shrink all the others.
const longest_bar = 60

table standing_label(standing: Standing) -> Str {
  :counted            => "Counts"
  :queried            => "Missed entry?"
  :too_short          => "Left out: very short"
  :missed_entry       => "Left out: missed entry"
  :one_off            => "Left out: one-off"
  :paused             => "Left out: paused"
  :before_fresh_start => "Before a fresh start"
}

fn row_at(position: Int) -> Row {
  cycle = store.all_cycles.get(position)
  period = store.all_periods[position]
  Row {
    cycle,
    start: date_of(period.first),
    length: cycle?.length(),
    bleeding: period.length(),
    standing: cycle.map(it => store.standing(it)),
  }
}

fn days_known(row: Row) -> Int { row.length else row.bleeding }

pub view History() {
  live rows = List.filled_by(store.all_periods.size, position => row_at(position))
  live scale = min(@rows.map(days_known).max() else 1, longest_bar)
  live table = data_table.table(@rows, row => "{row.start}", columns, default_sort: "-start")

  <section class="card report">
    <hgroup>
      <h2>"Your cycles"</h2>
      <p>
        "A cycle runs from the first day of one period to the first day of the next. Predictions and the figures here use the latest six that count, since any fresh start."
      </p>
    </hgroup>
    if store.all_cycles.is_empty() {
      <p class="empty">"Once you’ve logged two periods, the cycle between them appears here."</p>
    }
    if not @rows.is_empty() {
      <Figures/>
      <data_table.Table table={@table} label="Cycles">
        view cell(row, field) {
          match field {
            "start" => "{locale.date(row.start)}"
            "length" => "{row.length.map(in_days) else "–"}"
            "bleeding" => "{in_days(row.bleeding)}"
            "bar" => <Bar row={row} scale={@scale}/>
            "standing" => <span class="badge" class.warning={row.standing == :queried}>
              if row.standing is some(standing) {
                {standing_label(standing)}
              } else {
                "Latest period"
              }
            </span>
            else => <RowMenu start={row.start.day_number()} cycle={row.cycle}/>
          }
        }
      </data_table.Table>
      if @table.page_count > 1 { <data_table.Footer table={@table}/> }
    }
  </section>
}

view Figures() {
  live recent = recent_counted(store.eligible_cycles, store.facts.answers, store.usual)
  live lengths = @recent.map(cycle => cycle.length())

  (some(shortest), some(longest)) = (@lengths.min(), @lengths.max()) else return
  bleeding = usual_period(store.all_periods, @recent) else return

  <dl class="stats">
    <div><dt>"Usual cycle"</dt><dd>{in_days(store.usual)}</dd></div>
    <div><dt>"Recent range"</dt><dd>{range_of_days(shortest, longest)}</dd></div>
    <div><dt>"Usual period"</dt><dd>{in_days(bleeding)}</dd></div>
  </dl>
}

view Bar(row: Row, scale: Int) {
  live drawn = min(days_known(row), scale)

  <div
    class="bar"
    class.left-out={row.standing is some(standing) and standing != :counted}
    style.width="{100 * @drawn / scale}%"
    aria-hidden="true"
  >
    for day in 0..@drawn { <span class.bled={day < row.bleeding}></span> }
  </div>
}

view RowMenu(start: Int, cycle: Cycle?) {
  <menus.Menu class="ghost icon" aria-label="Options for the cycle from {full_date(start)}">
    view label() { <Icon name={icons.ellipsis}/> }
    <menus.MenuItem on.click={focus_day(start)}>"Show in the calendar"</menus.MenuItem>
    if cycle is some(measured) { <AnswerItems cycle={measured}/> }
  </menus.Menu>
}

view AnswerItems(cycle: Cycle) {
  live given = store.facts.answers.get(cycle)
  live is_held = store.standing(cycle) == :paused

  <hr/>
  <menus.RadioItem
    checked={@given is none}
    disabled={@is_held}
    on.click={edits.set_answer(cycle, none)}
  >
    "Let the diary judge it"
  </menus.RadioItem>
  for answer in Answer.all {
    <menus.RadioItem
      checked={@given == answer}
      disabled={@is_held}
      on.click={edits.set_answer(cycle, answer)}
    >
      {answer_label(answer)}
    </menus.RadioItem>
  }
}
