// The one form for beginning, ending, adding and changing a pause.
import time { Date }
import widgets/dialog
import ../rules/days { Day, date_of, day_of }
import ../rules/pause_ending { Suggestion }
import ../rules/pauses { Ending, Pause, Refusal, Sequel }
import ../state/edits
import ../state/offers
import ./words { full_date, pause_dates }

// `was` is the pause that's being changed, and `first` and `last` are what the fields start with.
// `why` explains a last day that's a guess.
data Request {
  title: Text,
  was: Pause? = none,
  first: Day? = none,
  last: Day? = none,
  why: Text? = none,
}

var request: Request? = none

fn open(wanted: Request) {
  offers.withdraw_after(:form_opened)
  @request = wanted
}

pub fn ask_to_begin(today: Day) { open(Request { title: "Begin a pause", first: today }) }

pub fn ask_to_add() { open(Request { title: "Add a past pause" }) }

pub fn ask_to_end(was: Pause, suggested: Suggestion) {
  why = suggested.latest_began.map(
    began => "Your latest bleeding began on {full_date(began)}. Ending the pause the day before lets it start a period. Change the last day if that’s wrong."
  )

  open(Request { title: "End the pause", was, first: was.first, last: suggested.last, why })
}

pub fn ask_to_change(was: Pause) {
  open(Request { title: "Change the pause", was, first: was.first, last: was.ending?.last })
}

pub fn reason_for(refusal: Refusal) -> Text {
  match refusal {
    :gone => "That pause has since been changed or removed in another tab."
    :not_yet(day) => "{full_date(day)} hasn’t come yet."
    :ends_too_soon => "The last day can’t be before the first."
    :shares_a_day(other) =>
      "Two pauses can’t share a day, and you have one for {pause_dates(other)}."
  }
}

table effect_of(sequel: Sequel) -> Str {
  :carry_on     => "Your earlier cycles count as before."
  :start_afresh => "Windows, figures and symptoms use only what comes after. Nothing is deleted."
}

pub view PauseDialog() {
  asked = @request else return

  <dialog.Dialog aria-label={asked.title} on.close={@request = none}>
    <PauseForm asked={asked} on.close={@request = none}/>
  </dialog.Dialog>
}

view PauseForm(asked: Request, on.close) {
  var first: Date? = asked.first.map(day => date_of(day))
  var last: Date? = asked.last.map(day => date_of(day))
  var sequel = asked.was?.ending?.sequel else Sequel.carry_on
  var problem: Text? = none

  // Returns why the pause can't be saved, if it can't.
  fn save() -> Text? {
    first_date = @first else return "Give the pause a first day."
    out_of_range = "A pause needs days that have come, from the year 1900 on."
    var wanted = Pause { first: day_of(first_date) else return out_of_range }
    if @last is some(last_date) {
      wanted.ending = Ending { last: day_of(last_date) else return out_of_range, sequel: @sequel }
    }

    edits.set_pause(asked.was, wanted).map(reason_for)
  }

  fn submit() {
    @problem = save()
    if @problem is none { on.close() }
  }

  <form on.submit={submit()} on.input={@problem = none}>
    <h2>{asked.title}</h2>
    if asked.why is some(why) { <p id="why-last-day">{why}</p> }
    <label>"First day" <input type="date" value={edit @first}/></label>
    <label>
      "Last day"
      <input
        type="date"
        value={edit @last}
        aria-describedby={if asked.why is not none { "why-last-day" }}
        autofocus={asked.was is not none and asked.was?.ending is none}
      />
      <small>"This day is paused too. Leave it empty if the pause is still on."</small>
    </label>
    <fieldset disabled={@last is none}>
      <legend>"After the last day"</legend>
      for choice in Sequel.all {
        <label>
          <input
            type="radio"
            name="sequel"
            checked={choice == @sequel}
            on.change={@sequel = choice}
          />
          {choice.label}
          <small>{effect_of(choice)}</small>
        </label>
      }
    </fieldset>
    if @problem is some(reason) { <p class="alert danger" role="alert">{reason}</p> }
    <footer>
      <button type="button" on.click={on.close()}>"Cancel"</button>
      <button class="primary">"Save"</button>
    </footer>
  </form>
}
