import test_tabs { css }
import ./playing { begin, deliver, go_on, paint }

with test_tabs

test "the fee doesn't hide a pin, even when five passengers have much the same neck" {
  set_time_limit(120s)
  tab = begin(seed: 14)
  for _ in 0..4 {
    deliver(tab, [0, 0, 0, 0, 0, 0])
    go_on(tab)
  }

  paint(tab, [0, 0, 0, 0, 0])
  fee = tab.bounding_box(css(".plaque"))
  names = tab.bounding_boxes(css(".pin span"))
  expect names.size == 6
  expect names.count(name => name.overlaps(fee)) == 0
}
