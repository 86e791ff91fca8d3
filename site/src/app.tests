import test_tabs { becomes_true, css, open_tab, role }

with test_tabs

test "the sample headline fits" {
  tab = open_tab("/")
  expect becomes_true(5s, () => tab.has_text(role(:status), "22 characters placed"))
}
