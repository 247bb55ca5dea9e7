// Reads back what is drawn: where it is, and whose face it is.
import test_tabs { BrowserTab, css }
import ./face { Face, Level }
import ./people { color }
import ./ship { Passenger }

// Whether the figure inside this element has the passenger's face, and the clothes of their role.
pub fn shows(tab: BrowserTab, within: Str, passenger: Passenger) -> Bool {
  drawn_face(tab, within) == passenger.face
    and tab.count(css("{within} [fill='{color(passenger.role)}']")) > 0
}

// The face that is drawn inside this element. Each line has the number in the drawing that follows
// a feature, and what that is at level 0 and at level 100.
pub fn drawn_face(tab: BrowserTab, within: Str) -> Face {
  Face {
    brow: level_of(number_at(tab, within, ".brow", "d", 2), 0.0, -52.0),
    eyes: level_of(number_at(tab, within, ".eyes", "rx", 0), 3.5, 18.0),
    nose: level_of(number_at(tab, within, ".nose", "d", 4), 9.0, 77.0),
    ears: level_of(number_at(tab, within, ".ears", "d", 4), 14.0, 80.0),
    mouth: level_of(number_at(tab, within, ".mouth", "d", 0), -5.0, -34.0),
    neck: level_of(number_at(tab, within, ".neck", "d", 5), -52.0, -118.0),
  }
}

fn number_at(tab: BrowserTab, within: Str, part: Str, attribute: Str, position: Int) -> F64 {
  numbers_in(tab.attribute(css("{within} {first_of(part)}"), attribute) else "")[position]
}

fn level_of(number: F64, at_bottom: F64, at_top: F64) -> Level {
  (100.0 * (number - at_bottom) / (at_top - at_bottom)).round().to_int() else panic("not a level")
}

pub fn first_of(part: Str) -> Text {
  match part {
    ".eyes" => "g[transform='translate(-14 0)'] .eyes"
    ".ears" => "g[transform^='scale(1 1)'] .ears"
    else => part
  }
}

pub fn numbers_in(path: Str) -> List<F64> {
  var spaced = ""
  for byte in path.bytes {
    if byte == '-' { spaced.add(" ") }
    spaced.add(if byte.is_digit() or byte is '-' | '.' { "{Char(byte)}" } else { " " })
  }

  spaced.words().list().filter_map(word => word.to_float())
}

// Expects a match for each selector, and that every match is wholly in a window of this size.
pub fn expect_in_sight(tab: BrowserTab, selectors: [Str], width: Int, height: Int) {
  for selector in selectors {
    boxes = tab.bounding_boxes(css(selector))
    expect not boxes.is_empty()
    for box in boxes {
      expect box.x >= 0.0 and box.x + box.width <= F64(width)
      expect box.y >= 0.0 and box.y + box.height <= F64(height)
    }
  }
}
