import test_tabs { css, wait }
import ./playing { begin, go_on, paint }

with test_tabs

test "leaving the page during the voyage doesn't turn the ship back" {
  tab = begin()
  paint(tab, [0, 0, 0, 0, 0, 0])
  go_on(tab)
  tab.hide()
  tab.show()
  wait(10s)
  expect tab.is_visible("Queen Hildegund marries Prince Fenwick!")
  expect tab.texts(css(".purse")) == ["Purse: 25"]
}
