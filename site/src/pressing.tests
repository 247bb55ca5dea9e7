import test_tabs { BrowserTab, css, open_tab, wait }
import ./playing { begin, brush_button, deliver, enter_studio, gains, go_on }

with test_tabs

type Holder = key | mouse | finger

fn press(tab: BrowserTab, holder: Holder) {
  match holder {
    :key => tab.key_down("space")
    :mouse => {
      tab.hover(brush_button)
      tab.pointer_down()
    }
    :finger => tab.finger_down(brush_button, 20.0, 20.0)
  }
}

fn let_go(tab: BrowserTab, holder: Holder) {
  match holder {
    :key => tab.key_up("space")
    :mouse => tab.pointer_up()
    :finger => tab.finger_up()
  }
}

fn expect_at_rest(tab: BrowserTab, fee: Int, next: Str) {
  expect tab.texts(css(".plaque")) == ["Fee: {fee} crowns"]
  expect tab.texts(brush_button) == ["Hold to flatter the {next}"]
}

test "a hold that begins in the first 400 ms paints from 600 ms" {
  set_time_limit(120s)
  holder = each(Holder.key, Holder.mouse, Holder.finger)
  tab = enter_studio()
  wait(100ms)
  press(tab, holder)
  wait(499ms)
  expect gains(tab) == ["+0"]
  wait(2ms)
  expect gains(tab) == ["+1"]
  wait(474ms)
  let_go(tab, holder)
  wait(1s)
  expect gains(tab) == ["+10", "+0"]
  expect_at_rest(tab, 35, "eyes")
}

test "an early press that's let go before 600 ms spends no feature" {
  set_time_limit(120s)
  holder = each(Holder.key, Holder.mouse, Holder.finger)
  tab = enter_studio()
  wait(350ms)
  press(tab, holder)
  wait(200ms)
  let_go(tab, holder)
  wait(1s)
  expect_at_rest(tab, 25, "brow")
}

test "nor does one during which the page is left" {
  tab = enter_studio()
  tab.key_down("space")
  wait(each(100ms, 550ms))
  tab.hide()
  tab.show()
  wait(1s)
  tab.key_up("space")
  expect_at_rest(tab, 25, "brow")
}

test "a key that was already down on the last screen does nothing" {
  tab = open_tab("/?season=1")
  tab.key_down("enter")
  for _ in 0..10 {
    wait(100ms)
    tab.key_repeat("enter")
  }

  tab.key_up("enter")
  wait(1s)
  expect_at_rest(tab, 25, "brow")
}

test "an early hold counts in a later commission too" {
  tab = begin()
  deliver(tab, [0, 0, 0, 0, 0, 0])
  go_on(tab)
  tab.press("enter")
  tab.key_down("space")
  wait(700ms)
  tab.key_up("space")
  expect gains(tab) == ["+6", "+0"]
}

fn click_twice(tab: BrowserTab, apart: Duration) {
  tab.fire_event(brush_button, "click")
  wait(apart)
  tab.fire_event(brush_button, "click")
}

test "a bare click takes up the brush and the next lets it go, but a mouse's own click doesn't" {
  set_time_limit(120s)
  tab = begin()
  click_twice(tab, 425ms)
  expect gains(tab) == ["+5", "+0"]
  click_twice(tab, 100ms)
  expect gains(tab) == ["+5", "+0", "+0"]
  press(tab, :mouse)
  wait(325ms)
  let_go(tab, :mouse)
  wait(2s)
  expect gains(tab) == ["+5", "+0", "+3", "+0"]
  expect_at_rest(tab, 33, "ears")
}

test "Ctrl+Space starts no stroke, but Space still ends its own while Ctrl is down" {
  tab = begin()
  expect tab.is_focused(brush_button)
  tab.key_down("ctrl")
  tab.key_down("space")
  wait(1s)
  tab.key_up("space")
  tab.key_up("ctrl")
  wait(1s)
  expect_at_rest(tab, 25, "brow")

  tab.key_down("space")
  wait(100ms)
  tab.key_down("ctrl")
  wait(325ms)
  tab.key_up("space")
  wait(1s)
  expect gains(tab) == ["+5", "+0"]
  expect_at_rest(tab, 30, "eyes")
}
