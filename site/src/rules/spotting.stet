// Spotting changes no prediction. These claims compare a journal with one that also has a day of
// spotting, which may have been logged at any point and followed by anything.
part of scorecard

// Whether `spotted` is `plain` with one more entry at `at`, which marks spotting on a day that had
// no bleeding. Turning a day of bleeding into spotting is a correction, and may well move a period.
spec fn adds_spotting(plain: [Entry], spotted: [Entry], at: Int) -> Bool {
  adds_a_flow(plain, spotted, at)
    and spotted[at].change is :flow(day, :spotting)
    and not bled_on(plain[..at], day)
}

pub proof fn spotting_leaves_the_window(plain: [Entry], spotted: [Entry], at: Int) {
  require adds_spotting(plain, spotted, at)
  require forecast_from(plain) returns _ and forecast_from(spotted) returns _
  claim forecast_from(spotted) == forecast_from(plain)

  unfold forecast_from
  same_periods_and_answers(plain, spotted, at)
}
