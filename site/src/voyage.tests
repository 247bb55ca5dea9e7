import test_tabs { css, wait }
import ./playing { begin, go_on, leave_wedding, paint }

with test_tabs

const doubts = css(".doubts")
const purse = css(".purse")

test "the doubts are counted a feature at a time, and nothing gives the verdict away" {
  tab = begin()
  paint(tab, [10, 5, 0, 0, 0, 0])
  wait(1s)
  tab.click("Send it to Brume")
  expect tab.texts(doubts) == ["0", "0", "0"] and tab.is_visible("40 crowns are at stake.")
  wait(3400ms)
  expect tab.texts(css(".verdict h2")) == ["Queen Hildegund peers at the eyes…"]
  expect tab.texts(doubts) == ["125", "80", "1,181"]
  expect tab.count(css(".greeted")) == 0 and tab.texts(purse) == ["Purse: 0"]
  wait(4s)
  expect tab.texts(css(".greeted .name")) == ["Prince Fenwick ♥"]
    and tab.texts(purse) == ["Purse: 40"]
}

test "the second voyage starts with no doubts counted" {
  tab = begin()
  paint(tab, [0, 0, 0, 0, 0, 0])
  go_on(tab)
  wait(10s)
  leave_wedding(tab)
  paint(tab, [0, 0, 0, 0, 0, 0])
  go_on(tab)
  expect tab.texts(doubts) == ["0", "0", "0", "0"]
}

test "leaving the page during the voyage doesn't turn the ship back" {
  tab = begin()
  paint(tab, [0, 0, 0, 0, 0, 0])
  go_on(tab)
  tab.hide()
  tab.show()
  wait(10s)
  expect tab.is_visible("Queen Hildegund marries Prince Fenwick!")
  expect tab.texts(css(".purse")) == ["Purse: 25"]
}
