// Holding the brush and letting it go, by key, mouse, finger and bare click. brush_model.tests
// tries them in any order. test/letting_go.mjs adds a second key or mouse button, and only
// test/leaving.mjs tries losing the focus and being hidden separately.
import test_tabs { BrowserTab, css, open_blank_tab, wait }
import ./playing { begin, brush_button, deliver, enter_studio, gains, go_on, hold_for, paint }

with test_tabs

test "holding the button raises the fee, and letting go moves on for good" {
  tab = begin()
  tab.hover("Hold to flatter the brow")
  tab.pointer_down()
  hold_for(tab, 12)
  expect tab.texts(brush_button) == ["Let go to keep the brow"]
  expect tab.is_visible("Fee: 37 crowns")
  tab.pointer_up()
  wait(5s)
  expect tab.texts(brush_button) == ["Hold to flatter the eyes"]
  paint(tab, [7])
  expect gains(tab) == ["+12", "+7", "+0"] and tab.is_visible("Fee: 44 crowns")
}

test "a quick tap leaves a feature as it is" {
  tab = begin()
  tab.click(brush_button)
  wait(1s)
  expect gains(tab) == ["+0", "+0"] and tab.is_visible("Fee: 25 crowns")
}

test "the brush stops at the ideal, and waits to be let go" {
  tab = begin()
  tab.key_down("enter")
  wait(1m)
  tab.key_repeat("enter")
  expect gains(tab) == ["+59"] and tab.texts(brush_button) == ["Perfection! Now let go"]
  tab.key_up("enter")
  expect gains(tab) == ["+59", "+0"]
}

test "a stroke ends even if the pointer has slid off the button" {
  tab = begin()
  tab.hover(brush_button)
  tab.pointer_down()
  hold_for(tab, 3)
  tab.hover(css(".letter"))
  tab.pointer_up()
  wait(1s)
  expect gains(tab) == ["+3", "+0"]
}

test "a key and the pointer at once make one stroke" {
  tab = begin()
  tab.key_down("space")
  hold_for(tab, 2)
  tab.click(brush_button)
  tab.press("a")
  wait(150ms)
  tab.key_up("space")
  expect gains(tab) == ["+5", "+0"]
}

test "leaving the page ends the stroke, and the late release does nothing" {
  tab = begin()
  tab.key_down("space")
  hold_for(tab, 4)
  tab.hide()
  wait(5s)
  tab.show()
  tab.key_repeat("space")
  wait(1s)
  tab.key_up("space")
  expect gains(tab) == ["+4", "+0"]
}

test "an interrupted touch ends the stroke" {
  tab = open_blank_tab()
  tab.add_touch_screen()
  tab.visit("/?season=1")
  go_on(tab)
  tab.finger_down(brush_button, 10.0, 10.0)
  hold_for(tab, 6)
  tab.cancel_touch()
  wait(1s)
  expect gains(tab) == ["+6", "+0"]
}

test "Space still paints after a click on the wall, and a right click doesn't" {
  tab = begin()
  tab.right_click(brush_button)
  tab.click(css(".letter"))
  paint(tab, [9])
  expect gains(tab) == ["+9", "+0"]
}

test "a press counts from 200 ms" {
  tab = begin()
  for time in [199ms, 201ms] {
    tab.key_down("space")
    wait(time)
    tab.key_up("space")
  }

  expect gains(tab) == ["+0", "+1", "+0"]
}

test "a second finger neither starts a stroke nor ends one" {
  set_time_limit(120s)
  tab = open_blank_tab()
  tab.add_touch_screen()
  tab.visit("/?season=1")
  go_on(tab)
  tab.finger_down(brush_button, 10.0, 10.0)
  hold_for(tab, 3)
  tab.finger_down(brush_button, 60.0, 10.0, finger: 2)
  tab.finger_up(finger: 2)
  wait(100ms)
  expect gains(tab) == ["+5"]
  tab.finger_up()
  wait(1s)
  expect gains(tab) == ["+5", "+0"]
}

type Holder = key | mouse | finger

fn bear_down(tab: BrowserTab, holder: Holder) {
  match holder {
    :key => tab.key_down("space")
    :mouse => {
      tab.hover(brush_button)
      tab.pointer_down()
    }
    :finger => tab.finger_down(brush_button, 20.0, 20.0)
  }
}

fn let_go(tab: BrowserTab, holder: Holder) {
  match holder {
    :key => tab.key_up("space")
    :mouse => tab.pointer_up()
    :finger => tab.finger_up()
  }
}

fn expect_at_rest(tab: BrowserTab, fee: Int, next: Str) {
  expect tab.texts(css(".plaque")) == ["Fee: {fee} crowns"]
  expect tab.texts(brush_button) == ["Hold to flatter the {next}"]
}

test "a hold that begins in the first 400 ms paints from 600 ms" {
  set_time_limit(120s)
  holder = each(Holder.key, Holder.mouse, Holder.finger)
  tab = enter_studio()
  wait(100ms)
  bear_down(tab, holder)
  wait(499ms)
  expect gains(tab) == ["+0"]
  wait(2ms)
  expect gains(tab) == ["+1"]
  wait(474ms)
  let_go(tab, holder)
  wait(1s)
  expect gains(tab) == ["+10", "+0"]
  expect_at_rest(tab, 35, "eyes")
}

test "an early press that's let go before 600 ms spends no feature" {
  set_time_limit(120s)
  holder = each(Holder.key, Holder.mouse, Holder.finger)
  tab = enter_studio()
  wait(350ms)
  bear_down(tab, holder)
  wait(200ms)
  let_go(tab, holder)
  wait(1s)
  expect_at_rest(tab, 25, "brow")
}

test "an early press spends no feature if the page is left while it waits" {
  tab = enter_studio()
  tab.key_down("space")
  wait(each(100ms, 550ms))
  tab.hide()
  tab.show()
  wait(1s)
  tab.key_up("space")
  expect_at_rest(tab, 25, "brow")
}

test "a hold that begins in a later studio's first 400 ms paints" {
  tab = begin()
  deliver(tab, [0, 0, 0, 0, 0, 0])
  go_on(tab)
  tab.press("enter")
  tab.key_down("space")
  wait(700ms)
  tab.key_up("space")
  expect gains(tab) == ["+6", "+0"]
}

fn click_twice(tab: BrowserTab, apart: Duration) {
  tab.fire_event(brush_button, "click")
  wait(apart)
  tab.fire_event(brush_button, "click")
}

test "a bare click takes up the brush and the next lets it go, but a mouse's own click doesn't" {
  set_time_limit(120s)
  tab = begin()
  click_twice(tab, 425ms)
  expect gains(tab) == ["+5", "+0"]
  click_twice(tab, 100ms)
  expect gains(tab) == ["+5", "+0", "+0"]
  bear_down(tab, :mouse)
  wait(325ms)
  let_go(tab, :mouse)
  wait(2s)
  expect gains(tab) == ["+5", "+0", "+3", "+0"]
  expect_at_rest(tab, 33, "ears")
}

test "Ctrl+Space starts no stroke, but Space still ends its own while Ctrl is down" {
  tab = begin()
  expect tab.is_focused(brush_button)
  tab.key_down("ctrl")
  tab.key_down("space")
  wait(1s)
  tab.key_up("space")
  tab.key_up("ctrl")
  wait(1s)
  expect_at_rest(tab, 25, "brow")

  tab.key_down("space")
  wait(100ms)
  tab.key_down("ctrl")
  wait(325ms)
  tab.key_up("space")
  wait(1s)
  expect gains(tab) == ["+5", "+0"]
  expect_at_rest(tab, 30, "eyes")
}
