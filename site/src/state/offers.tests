import test_tabs { BrowserTab, css, open_tab }
import ../helpers { bleed, choose_backup, day, open_with, paused_since_september }
import ../rules/backup { write_backup }

with test_tabs

const answer = "The 56-day cycle now counts toward predictions"
const tap = "Marked bleeding on Feb 26"
const ending = "Bleeding during a pause starts no period"

// Each row has what she does, and the messages that are left after it, oldest first.
table Next         | left: List<Text> {
  symptom          | [answer, tap, ending]
  clearing_tap     | [answer, ending, "Cleared Feb 26"]
  marking_tap      | [answer, "Marked bleeding on Feb 25", ending]
  flow             | [answer, ending]
  switch           | [answer, ending]
  clear_future_day | [answer, ending]
  answer_from_menu | [tap, ending]
  open_pause_form  | [answer]
  save_pause       | []
  remove_pause     | [tap, ending]
  sample           | [ending]
  restore          | [ending]
  erase            | [ending]
  other_tab        | [ending]
}

fn click_all(tab: BrowserTab, labels: [Str]) {
  for label in labels { tab.click(label) }
}

test "each thing that she does next takes away just the offers that it should" {
  var kept = paused_since_september(lengths: [28, 28, 56])
  bleed(edit kept, day("2028-02-20"), length: 1)
  tab = open_with(kept)
  click_all(tab, ["It’s right: count it", "Feb 26, 2027, paused"])

  next = each(Next.all)
  match next {
    :symptom => tab.click("Cramps")
    :clearing_tap => tab.click("Feb 26, 2027, medium, paused")
    :marking_tap => tab.click("Feb 25, 2027, paused")
    :flow => tab.click("Heavy")
    :switch => tab.click("Not a period")
    :clear_future_day => click_all(tab, ["Clear Feb 20, 2028", "Clear it"])
    :answer_from_menu => click_all(tab, [
      "Cycles",
      "Options for the cycle from Jun 15, 2026",
      "Let the diary judge it",
    ])
    :open_pause_form => click_all(tab, ["Add a past pause", "Save"])  // It's refused.
    :save_pause => click_all(tab, ["Change the pause for Sep 7, 2026 onward", "Save"])
    :remove_pause => click_all(tab, ["Remove the pause for Sep 7, 2026 onward", "Remove it"])
    :sample => click_all(tab, ["Your data", "Explore a sample diary"])
    :restore => {
      tab.click("Your data")
      choose_backup(tab, write_backup(kept))
      tab.click("Replace my diary")
    }
    :erase => click_all(tab, ["Your data", "Erase everything", "Erase it"])
    :other_tab => open_tab("/").click("Cramps")
  }

  shown = tab.texts(css(".toast")).reversed()
  expect shown.size == next.left.size
  for i, news in next.left { expect shown[i].starts_with(news) }
}
