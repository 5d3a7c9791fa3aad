// A thumb often taps twice, and its second tap lands on whatever the first has put there.
import test_tabs { BrowserTab, wait }
import ./helpers { open_phone, press, sample_totals, totals }

with test_tabs

fn tap(tab: BrowserTab, target: Str, times: Int) {
  tab.hover(target)
  for _ in 0..times {
    tab.pointer_down()
    tab.pointer_up()
    wait(150ms)
  }

  wait(600ms)
}

test "a double tap on a coin's pencil opens that coin, and doesn't remove it" {
  set_time_limit(120s)
  tab = open_phone()
  press(tab, ["My coins"])
  tap(tab, "Edit coin 1", 2)
  expect totals(tab) == sample_totals
  expect tab.is_visible("Coin No. 1")
}
