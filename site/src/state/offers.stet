// An offer is a message with a button. It goes when a newer one of its kind takes its place, or as
// the tables here say: once its time is up, or after an event that withdraws it.
import widgets/toasts

pub table Offer | button: Str     | duration: Duration {
  undo_tap      | "Undo"          | 6s
  undo_answer   | "Undo"          | 10s
  end_pause     | "End the pause" | 10s
}

pub type Event = day_changed | answer_changed | pauses_changed | diary_replaced | form_opened

table withdrawn_by(event: Event) -> List<Offer> {
  // An earlier Undo could take back the new choice too, or be mistaken for its own.
  :day_changed    => [:undo_tap]
  :answer_changed => [:undo_answer]

  // The answer's cycle may now be paused or gone.
  :pauses_changed => [:undo_answer]

  // An Undo mustn't be applied to another diary, or over another tab's work.
  :diary_replaced => [:undo_tap, :undo_answer]

  // A message stays in front of a pause's form, where on a phone it would cover Save.
  :form_opened    => [:undo_tap, :end_pause]
}

// The offers that have been withdrawn since they were last made.
var withdrawn = Set<Offer>()

pub fn withdraw_after(event: Event) {
  for offer in withdrawn_by(event) { _ = @withdrawn.add(offer) }
}

// Shows `news` with the offer's button until it goes, and returns whether she pressed that.
pub fn make(offer: Offer, news: Text) -> Bool {
  _ = @withdrawn.swap_remove(offer)
  await race(
    () => toasts.show_with_button(news, offer.button, duration: offer.duration),
    () => {
      await until @withdrawn.has(offer)
      false
    },
  )
}
