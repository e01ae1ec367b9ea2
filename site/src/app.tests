import test_tabs { css, open_tab }

with test_tabs

test "the page says that it gives no contraceptive advice" {
  tab = open_tab("/")
  expect tab.has_text(css(".small-print"), "no contraceptive or medical advice")
}

test "nothing that's done in the sample reaches her own diary" {
  tab = open_tab("/")
  tab.click("Explore a sample diary")
  expect tab.texts(css(".dial .count, .window")) == ["25", "Mar 3 – Mar 11"]
  tab.click("It’s right: count it")
  tab.type("Note", "Only trying")
  tab.click("Feb 18, 2027")
  tab.click("Back to my diary")
  expect tab.is_visible("Begin with your last period") and tab.value("Note") == ""
  expect tab.stored(:unsent, "diary") is none and not tab.is_visible("Undo")
}
