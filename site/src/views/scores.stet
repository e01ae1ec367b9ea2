// The Scorecard screen, which sets each past window beside the day that the period really started.
import fields
import locale
import time { Date }
import extra/data_table
import ../rules/days { Span, date_of }
import ../rules/scorecard { Outcome, Score, Summary, score_all, summarize }
import ../state/store
import ./words { date_range, in_days, short_date }

data Row { position: Int, start: Date }
pub Row is fields.Fields

const columns = [
  data_table.column("start", "Period started"),
  data_table.column("window", "Window given", has_data: false),
  data_table.column("as_of", "As it stood on", has_data: false),
  data_table.column("target", "Window and start", cell_class: "drawing", has_data: false),
  data_table.column("outcome", "Result", has_data: false),
]

// A drawing shows this many days on each side of its window's middle, or more if it needs them.
const least_reach = 15.0

fn outcome_label(outcome: Outcome) -> Text {
  match outcome {
    :inside => "In the window"
    :early(gap) => "{in_days(gap)} before"
    :late(gap) => "{in_days(gap)} after"
    :no_window => "Not scored: no window then"
    :queried => "Not scored: missed entry?"
    :missed_entry => "Not scored: missed entry"
    :paused => "Not scored: paused"
  }
}

pub view Scorecard() {
  live scores = score_all(store.shown.journal)
  live rows = List.filled_by(@scores.size, position => Row {
    position,
    start: date_of(@scores[position].cycle.next_start),
  })

  live table = data_table.table(@rows, row => "{row.start}", columns, default_sort: "-start")

  <section class="card report">
    <hgroup>
      <h2>"How the predictions did"</h2>
      <p>
        "Each window is the one that this diary gave before the period began. Nothing that you logged afterward goes into it."
      </p>
    </hgroup>
    if summarize(@scores) is some(summary) {
      <Figures summary={summary}/>
    } else {
      <p class="empty">
        "Nothing to score yet. A score needs a window that was given in advance, so periods filled in from memory don’t get one."
      </p>
    }
    if not @rows.is_empty() {
      <data_table.Table table={@table} label="Past windows">
        view cell(row, field) {
          if @scores.get(row.position) is some(score) { <Cell score={score} field={field}/> }
        }
      </data_table.Table>
      if @table.page_count > 1 { <data_table.Footer table={@table}/> }
    }
  </section>
}

view Figures(summary: Summary) {
  <dl class="stats">
    <div><dt>"In the window"</dt><dd>"{summary.inside} of {summary.scored}"</dd></div>
    <div><dt>"Average width"</dt><dd>"{summary.average_width.to_fixed(1)} days"</dd></div>
    <div>
      <dt>"Furthest miss"</dt>
      <dd>
        if summary.furthest_miss == 0 { "None" } else { "{in_days(summary.furthest_miss)}" }
      </dd>
    </div>
  </dl>
}

view Cell(score: Score, field: Str) {
  match (field, score.prediction) {
    ("start", _) => "{locale.date(date_of(score.cycle.next_start))}"
    ("window", some(given)) => "{date_range(given.window)}"
    ("as_of", some(given)) => "{short_date(given.as_of)}"
    ("target", some(given)) if score.outcome.is_scored() => <Target
      window={given.window}
      start={score.cycle.next_start}
    />
    ("target", _) => {}
    ("outcome", _) => <span
      class="badge"
      class.success={score.outcome == :inside}
      class.warning={score.outcome is :early(_) | :late(_)}
    >
      {outcome_label(score.outcome)}
    </span>
    else => "–"
  }
}

view Target(window: Span, start: Int) {
  live offset = F64(start) - F64(window.first + window.last) / 2.0
  live half_width = F64(window.length()) / 2.0
  live reach = max(least_reach, max(@half_width, @offset.abs()))

  <div class="target" aria-hidden="true">
    <span class="band" style.width="{(100.0 * @half_width / @reach).round()}%"></span>
    <span class="start" style.left="{(50.0 + 50.0 * @offset / @reach).round()}%"></span>
  </div>
}
