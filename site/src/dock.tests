import test_tabs { css, open_blank_tab, wait }
import ./measuring { shows }
import ./playing { bribe, deliver, each_feature, gains, go_on, paint, reach_second_dock }
import ./season { Season }

with test_tabs

const button = css(".grand")
const purse = css(".purse")
const names = css(".passenger h3")
const chosen = css(".passenger:has([aria-pressed='true']) h3")
const for_sale = css(".passenger:has(button:enabled) h3")

test "a purse that's a crown short buys nobody" {
  set_time_limit(120s)
  tab = reach_second_dock(first: [0, 54, 0, 0, 0, 0])
  expect tab.is_visible("A bribe costs 80 crowns, and you have 79.")
  expect tab.texts(for_sale).is_empty()
  tab.click(css(".passenger:nth-child(3)"))
  expect tab.texts(button) == ["Let them all sail"]
}

test "a purse of just the price is emptied" {
  set_time_limit(120s)
  tab = reach_second_dock(first: [0, 55, 0, 0, 0, 0])
  expect tab.texts(css(".price")) == ["For 80 crowns, one passenger will stay ashore."]
  expect tab.texts(for_sale) == ["The cousin", "The cook", "The captain"]
  expect tab.count(css(".refusal")) == 0
  bribe(tab, "cook")
  expect tab.texts(purse) == ["Purse: 0"]
}

test "choosing is free, and a double click pays once and spends no feature" {
  set_time_limit(120s)
  tab = reach_second_dock()
  expect tab.is_visible("★ Passion: the mouth, at 6 a touch") and gains(tab).is_empty()
  tab.click("Choose the cook")
  expect tab.texts(button) == ["Pay the cook 80 crowns"] and tab.texts(chosen) == ["The cook"]
  tab.click("Choose the cook")
  expect tab.texts(button) == ["Let them all sail"] and tab.texts(chosen).is_empty()
  tab.click("Choose the captain")
  tab.click("Choose the cousin")
  expect tab.texts(chosen) == ["The cousin"] and tab.texts(purse) == ["Purse: 175"]

  tab.double_click("Pay the cousin 80 crowns")
  wait(1s)
  expect tab.texts(purse) == ["Purse: 95"] and tab.is_visible("The cousin stays ashore.")
  expect tab.texts(names) == ["Infanta Isaura", "The cook", "The captain"]
  expect tab.is_visible("Hold to flatter the brow") and gains(tab) == ["+0"]

  // The marks that are left would give the neck.
  expect tab.is_visible("★ Passion: the mouth")
  paint(tab, [0, 0, 0, 0, 10, 0])
  expect gains(tab) == ["+0", "+0", "+0", "+0", "+60", "+0"] and tab.is_visible("Fee: 85 crowns")
  deliver(tab, [])
  expect tab.texts(purse) == ["Purse: 180"]
  go_on(tab)
  expect tab.texts(button) == ["Let them all sail"] and tab.count(names) == 5
}

test "a slow click on a passenger's face chooses them" {
  set_time_limit(120s)
  tab = reach_second_dock()
  tab.hover(css(".passenger:nth-child(3)"))
  tab.pointer_down()
  wait(500ms)
  tab.pointer_up()
  expect tab.texts(button) == ["Pay the cook 80 crowns"]
}

test "a finger chooses a passenger by their face" {
  set_time_limit(120s)
  tab = open_blank_tab()
  tab.add_touch_screen()
  tab.visit("/?season=1")
  go_on(tab)
  deliver(tab, each_feature(25))
  go_on(tab)
  for place in [3, 1] { tab.tap(css(".passenger:nth-child({place})")) }
  tab.tap("Pay the cook 80 crowns")
  expect tab.is_visible("The cook stays ashore.")
}

test "the only passenger who makes flattery a risk won't be bought" {
  set_time_limit(120s)
  tab = reach_second_dock(first: each_feature(20), seed: 870_603)
  expect tab.texts(purse) == ["Purse: 145"] and tab.texts(for_sale) == ["The cousin", "The cook"]
  expect tab.texts(css(".refusal")) == ["The captain won't be bought."]
  go_on(tab)
  deliver(tab, each_feature(70))
  expect tab.texts(css(".doubts")) == ["22,299", "22,314", "22,532", "17,755"]
}

test "the dock names whoever won't be bought, even to a painter who can't afford a bribe" {
  tab = reach_second_dock(first: each_feature(0), seed: 870_603)
  expect tab.texts(css(".price, .refusal"))
    == ["A bribe costs 80 crowns, and you have 25.", "The captain won't be bought."]
  expect tab.texts(css(".passenger:has(.choice) :is(h3, .choice)"))
    == ["The cousin", "Sails", "The cook", "Sails", "The captain", "Sails"]
}

// This brow leaves 3,136 doubts about the sitter, 2,996 about the cousin and 2,571 about the cook.
test "whoever is paid has no card, pin or remark, and no place on the ship" {
  set_time_limit(120s)
  tab = reach_second_dock()
  bribe(tab, "cook")
  expect tab.texts(names) == ["Infanta Isaura", "The cousin", "The captain"]
  sailing = Season(1).commissions[1].ship.passengers.filter(other => other.role != :cook)
  for i, other in sailing { expect shows(tab, ".passenger:nth-child({i + 1})", other) }
  expect tab.texts(css(".pin")) == ["sitter", "cousin"]
  paint(tab, [56])
  expect tab.texts(css(".apprentice p"))
    == ["Master, that’s the cousin! Is there a ▽ left to save us?"]
  paint(tab, [0, 0, 0, 0, 0])
  go_on(tab)
  expect tab.count(css(".aboard")) == 3
  for i, other in sailing { expect shows(tab, ":nth-child({i + 1} of .aboard)", other) }
  expect tab.texts(css(".tally .name")) == ["Infanta Isaura", "The cousin", "The captain"]
}
