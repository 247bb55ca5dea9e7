import test_tabs { BrowserTab, css }
import ./measuring { expect_in_sight }
import ./playing { begin, brush_button, deliver, leave_wedding, paint }

with test_tabs

fn expect_legible_pins(tab: BrowserTab) {
  names = tab.bounding_boxes(css(".pin span"))
  around = tab.bounding_boxes(css(".canvas, .plaque, .request, #brush, .passengers, .apprentice"))
  for i, name in names {
    expect around.count(other => other.overlaps(name)) == 0
    expect names[..i].count(other => other.overlaps(name)) == 0
  }
}

// Season 1 has long names side by side, and season 14 has the tallest stack that there can be. The
// ruler is at its shortest on the middle screen.
test "every pin can be read, and the button stays in sight and in place for a whole portrait" {
  set_time_limit(120s)
  tab = begin(seed: each(1, 14))
  (width, height) = each((1280, 800), (720, 900), (360, 720))
  tab.resize(width, height)
  for _ in 0..5 {
    button = tab.bounding_box(brush_button)
    expect_in_sight(tab, ["#brush"], width, height)
    for _ in Feature.all {
      expect_legible_pins(tab)
      expect tab.bounding_box(brush_button) == button
      paint(tab, [0])
    }

    deliver(tab, [])
    leave_wedding(tab)
  }
}
