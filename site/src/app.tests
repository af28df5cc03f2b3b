import test_tabs { css, open_tab, role }
import ./helpers { total }

with test_tabs

test "the first visit has a sample order, worked out" {
  tab = open_tab("/")

  // Eight boards and three leftovers are $196.25, 20 pieces are $10.00, and the tax is $14.95.
  expect total(tab) == "Total $221.20"
  expect tab.texts(css(".tally")) == ["20 pieces from 11 boards, 78% used"]
}

test "saved data that can't be read is reported" {
  tab = open_tab("/")
  tab.store(:unsent, "shop", "not json")
  tab.reload()
  expect tab.has_text(role(:alert), "couldn’t be read")
}

test "clicking and typing at random breaks nothing" {
  set_time_limit(3m)
  tab = open_tab("/")
  tab.run_random_steps(150)
  expect tab.count(css("h1")) == 1
}
