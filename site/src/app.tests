import test_tabs { css, open_tab }

test "the page says that it gives no contraceptive advice" with test_tabs {
  tab = open_tab("/")
  expect tab.has_text(css(".small-print"), "no contraceptive or medical advice")
}
