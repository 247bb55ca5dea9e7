// These tests play season 1, and their answers are worked out from its first commission:
//
//                     brow  eyes  nose  ears  mouth  neck
//     Prince Fenwick    59    67    32    64     43    39
//     the cousin        57    66    36    33     19    70
//     the cook          83    67    33    65     82    73
//     the ideal          0     0   100     0    100   100
import test_tabs { BrowserTab, css, open_tab }

with test_tabs

fn begin() -> BrowserTab { open_tab("/?season=1") }

test "every passenger is shown beforehand, with how they differ from the sitter" {
  tab = begin()
  expect tab.texts(css(".passenger h3")) == ["Prince Fenwick", "The cousin", "The cook"]
  expect tab.texts(css(".passenger:nth-child(2) .quirk"))
    == ["▲ smaller ears", "▲ longer neck", "▽ smaller mouth"]
  expect tab.texts(css(".passenger:nth-child(3) .quirk"))
    == ["▲ wider mouth", "▲ longer neck", "▽ higher brow"]
}
