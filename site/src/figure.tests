import test_tabs { css }
import ./measuring { first_of, numbers_in }
import ./playing { begin }

// The cook of season 1 has a brow of 83, eyes of 67, a nose of 33, ears of 65, a mouth of 82 and a
// neck of 73. Each figure below is that share of the way from the smallest size to the largest.
test "each feature is drawn at its own level" with test_tabs {
  tab = begin()
  for (part, attribute, position, expected) in [
    (".brow", "d", 2, 42.0 - 85.16),
    (".eyes", "rx", 0, 13.215),
    (".nose", "d", 4, 37.09 - 5.65),
    (".ears", "d", 4, 2.0 * 28.45),
    (".mouth", "d", 0, -28.78),
    (".neck", "d", 5, 50.0 - 150.18),
  ] {
    drawn = tab.attribute(css(".passenger:nth-child(3) {first_of(part)}"), attribute) else ""
    expect (numbers_in(drawn)[position] - expected).abs() < 0.001
  }
}
