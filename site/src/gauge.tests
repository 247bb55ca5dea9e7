import test_tabs { BrowserTab, css }
import ./measuring { expect_in_sight }
import ./playing { begin, brush_button, deliver, hold_for, leave_wedding, paint }

with test_tabs

test "the ruler pins whoever differs in the current feature, and shows the stroke" {
  tab = begin()
  expect tab.texts(css(".pin")) == ["sitter", "cook"]
  expect tab.count(css(".pin[style*='left: 17%']", text: "cook")) == 1
  paint(tab, [0, 0, 0, 0, 0])
  tab.key_down("space")
  hold_for(tab, 20)
  for (name, position, row) in [("sitter", 39, 0), ("cousin", 70, 0), ("cook", 73, 1)] {
    expect tab.count(css(".pin[style*='left: {position}%'][style*='--row: {row}']", text: name))
      == 1
  }

  expect tab.count(css(".stroke[style*='left: 39%'][style*='width: 20%']")) == 1
}

test "a stroke runs to the right even on a feature that the suitor wants smaller" {
  tab = begin()
  tab.key_down("space")
  hold_for(tab, 12)
  expect tab.count(css(".stroke[style*='left: 41%'][style*='width: 12%']")) == 1
}

fn expect_legible_pins(tab: BrowserTab) {
  names = tab.bounding_boxes(css(".pin span"))
  around = tab.bounding_boxes(css(".canvas, .plaque, .request, #brush, .passengers, .apprentice"))
  for i, name in names {
    expect around.count(other => other.overlaps(name)) == 0
    expect names[..i].count(other => other.overlaps(name)) == 0
  }
}

// Season 1 has long names side by side, and season 14 has the tallest stack that there can be. The
// ruler is at its shortest on the middle screen.
test "every pin can be read, and the button stays in sight and in place for a whole portrait" {
  set_time_limit(120s)
  tab = begin(seed: each(1, 14))
  (width, height) = each((1280, 800), (720, 900), (360, 720))
  tab.resize(width, height)
  for _ in 0..5 {
    button = tab.bounding_box(brush_button)
    expect_in_sight(tab, ["#brush"], width, height)
    for _ in Feature.all {
      expect_legible_pins(tab)
      expect tab.bounding_box(brush_button) == button
      paint(tab, [0])
    }

    deliver(tab, [])
    leave_wedding(tab)
  }
}
