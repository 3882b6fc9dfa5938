import test_tabs { css, open_tab, wait }
import ./playing { ground_at }

with test_tabs

test "the map shows the first cave's water, slot and rock" {
  tab = open_tab("/")
  wait(100ms)
  expect tab.texts(css("h2")) == ["First Bend"]
  expect ground_at(tab, 142, 40) == :water
  expect ground_at(tab, 142, 105) == :slot
  expect ground_at(tab, 30, 30) == :rock
}
