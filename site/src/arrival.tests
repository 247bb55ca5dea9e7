import test_tabs { becomes_true, css }
import ./face { Face }
import ./measuring { drawn_face, shows }
import ./playing {
  begin, bribe, brush_button, deliver, gains, go_on, leave_wedding, paint, reach_second_dock,
  tap_through,
}
import ./season { Season }
import ./ship { Passenger }

with test_tabs

const doubts = css(".doubts")
const headline = css(".verdict h2")
const purse = css(".purse")

test "an unaltered portrait weds the sitter, for the retainer" {
  tab = begin()
  deliver(tab, [0, 0, 0, 0, 0, 0])
  expect tab.texts(headline) == ["Queen Hildegund marries Prince Fenwick!"]
  expect tab.texts(doubts) == ["0", "2,519", "3,255"]
  expect tab.is_visible("You are paid 25 crowns.") and tab.texts(purse) == ["Purse: 25"]
  expect tab.is_visible("The sea air is blamed for any differences.")
}

// This is the example in README.md.
test "perfect eyes and a perfect nose wed the sitter, but a perfect mouth as well weds the cook" {
  (perfected, figures, spouse, payment) = each(
    ("eyes nose", "9,113 10,954 12,232", "Prince Fenwick", "You are paid 160 crowns."),
    ("eyes nose mouth", "12,362 16,939 11,035", "the cook", "You lose your fee of 217 crowns."),
  )
  tab = begin()
  for feature in Feature.all {
    tab.key_down("space")
    if perfected.contains(feature.name) {
      expect becomes_true(5s, () => tab.texts(brush_button) == ["Perfection! Now let go"])
    }

    tab.key_up("space")
  }

  deliver(tab, [])
  expect tab.texts(headline) == ["Queen Hildegund marries {spouse}!"]
  expect tab.texts(doubts).join(" ") == figures and tab.is_visible(payment)
}

// The portrait is 49, 67, 32, 64, 83 and 79.
test "a wide mouth on a long neck weds the cook, and the fee is lost" {
  tab = begin()
  deliver(tab, [10, 0, 0, 0, 40, 40])
  expect tab.texts(headline) == ["Queen Hildegund marries the cook!"]
  expect tab.texts(doubts) == ["3,300", "5,219", "1,195"]
  expect tab.texts(css(".greeted .name")) == ["The cook ♥"]
  expect tab.is_visible("You lose your fee of 115 crowns.") and tab.texts(purse) == ["Purse: 0"]

  // The cousin's mouth is 4,096 of the longest bar's 5,219, and the cook's brow is 1,156.
  expect tab.count(css(".tally li:nth-child(2) .share[style*='78.48%']", text: "mouth")) == 1
  expect tab.count(css(".greeted .share[style*='22.15%']", text: "brow")) == 1
}

test "the next commission pays more for a quicker brush, and adds to the purse" {
  tab = begin()
  deliver(tab, [10, 0, 0, 0, 0, 0])
  leave_wedding(tab)
  expect tab.is_visible("Commission 2 of 5") and tab.count(css(".passenger")) == 4
  expect tab.has_text(css(".terms"), "I pay 25 crowns, and 2 more for each touch")
  paint(tab, [0, 20])
  expect gains(tab) == ["+0", "+40", "+0"]
  deliver(tab, [0, 0, 0, 0])
  expect tab.texts(purse) == ["Purse: 100"]
}

test "the quay shows the portrait, and the passenger who was greeted leaves the ship" {
  tab = begin()
  paint(tab, [10, 17, 0, 0, 40, 40])
  go_on(tab)
  expect tab.count(css(".aboard")) == 3 and tab.count(css(".spouse")) == 0
  go_on(tab)
  expect tab.name_of(css(".harbor svg")) == "Queen Hildegund greets the cook on the quay"
  expect tab.count(css(".aboard")) == 2

  // The cook's ears are 65 and the sitter's 64, and the portrait's eyes are 50.
  expect tab.count(css(".spouse .ears[d^='M0 -11.38']")) == 2
  expect tab.count(css(".greeted .ears[d^='M0 -11.38']")) == 2
  expect tab.count(css(".picture .eyes[rx='10.75']")) == 2
}

// With every other feature at the ideal, the cousin is 373 doubts behind, and each touch of the
// neck takes 62 from that. So the Maestro makes 315 touches and then 6 more.
test "the Maestro's portrait and fee are shown beside the player's" {
  tab = begin()
  deliver(tab, [0, 0, 0, 0, 0, 0])
  expect tab.texts(css(".rival p"))
    == ["Your rival, the Maestro, would have sent this, and earned 346 crowns."]
  expect tab.count(css(".miniature .eyes[rx='3.5']")) == 2
}

test "the Maestro's touches are set beside the player's, from the first wedding on" {
  tab = begin()
  deliver(tab, [1, 2, 3, 4, 5, 6])
  expect tab.texts(css(".touches :is(th, td)")) == [
    "Touches", "brow", "eyes", "nose", "ears", "mouth", "neck",
    "You", "1", "2", "3", "4", "5", "6",
    "Maestro", "59", "67", "68", "64", "57", "6",
  ]
}

// Without the captain, his fee is 937.
test "the wedding names whoever the Maestro paid, and takes that from what he earned" {
  tab = begin()
  tap_through(tab, 1)
  deliver(tab, [0, 0, 0, 0, 0, 0])
  expect tab.texts(css(".rival p")) == [
    "Your rival, the Maestro, would have sent this, and earned 857 crowns after paying the captain 80 to stay ashore.",
  ]
}

test "the Maestro takes it badly if he's beaten by a crown, but not if he's matched" {
  set_time_limit(120s)
  his = "Your rival, the Maestro, would have sent this, and earned 311 crowns."
  better = begin(seed: 14)
  deliver(better, [18, 58, 66, 24, 62, 59])
  expect better.texts(doubts) == ["15,945", "15,991", "16,000"]
  expect better.is_visible("You are paid 312 crowns.")
  expect better.texts(css(".rival p")) == ["{his} He is not taking it well."]

  equal = begin(seed: 14, browser: "other")
  deliver(equal, [65, 16, 66, 18, 62, 59])
  expect equal.texts(css(".touches tbody tr"))
    == ["You 65 16 66 18 62 59", "Maestro 65 16 66 18 62 59"]
  expect equal.is_visible("You are paid 311 crowns.") and equal.texts(css(".rival p")) == [his]
}

test "a portrait one touch from the cousin is paid in full, and one more touch loses it all" {
  for (neck, spouse, total) in [(6, "Prince Fenwick", "346"), (7, "the cousin", "0")] {
    tab = begin(browser: spouse)
    deliver(tab, [59, 67, 68, 64, 57, neck])
    expect tab.texts(headline) == ["Queen Hildegund marries {spouse}!"]
    expect tab.texts(purse) == ["Purse: {total}"]
    tab.close()
  }
}

// The portrait is 43, 40, 11, 34, 36 and 42. The goat's ears are all that is far from it.
test "on the fullest ship everyone has their own pin and doubts, and only the goat is wed" {
  set_time_limit(120s)
  tab = begin()
  tap_through(tab, 4)
  expect tab.texts(css(".pin")) == ["sitter", "cousin", "jester"]
  deliver(tab, [0, 0, 47, 0, 31, 0])
  expect tab.texts(headline) == ["Margravine Grizelda marries the goat!"]
  expect tab.texts(css(".tally .name"))
    == ["Count Casimir", "The cousin", "The cook", "The captain", "The jester", "The goat ♥"]
  expect tab.texts(doubts) == ["3,170", "9,009", "3,662", "5,570", "9,459", "408"]
  expect tab.is_visible("You lose your fee of 885 crowns.") and tab.texts(purse) == ["Purse: 100"]

  goat = Face { brow: 41, eyes: 38, nose: 11, ears: 14, mouth: 36, neck: 42 }
  for place in [".spouse", ".greeted"] {
    expect shows(tab, place, Passenger { role: :goat, face: goat })
  }

  expect drawn_face(tab, ".picture") == Face { ..goat, brow: 43, eyes: 40, ears: 34 }
  expect tab.count(css(".aboard")) == 5
  for place, passenger in Season(1).commissions[4].ship.passengers[..5] {
    expect shows(tab, ":nth-child({place + 1} of .aboard)", passenger)
  }

  go_on(tab)
  expect shows(tab, ".blunder .spouse", Passenger { role: :goat, face: goat })
}

const reckoning = css(".reckoning")
const his_work = css(".rival p, .touches tbody tr:last-child")

test "a bribe that saves the wedding is well spent, and makes no difference to the Maestro" {
  set_time_limit(120s)
  paid = reach_second_dock()
  bribe(paid, "cook")
  expect paid.texts(purse) == ["Purse: 95"]
  paint(paid, [40, 0, 0, 0, 0, 40])
  go_on(paid)
  expect paid.count(reckoning) == 0
  go_on(paid)
  expect paid.texts(css(".tally .name")) == ["Infanta Isaura ♥", "The cousin", "The captain"]
  expect paid.texts(doubts) == ["3,200", "4,500", "8,593"]
  expect paid.is_visible("You are paid 185 crowns.") and paid.texts(purse) == ["Purse: 280"]
  expect paid.texts(reckoning) == ["Money well spent: the cook would have been wed."]
  rival = paid.texts(his_work)
  expect rival.size == 2
  paid.close()

  unpaid = reach_second_dock(browser: "other")
  go_on(unpaid)
  deliver(unpaid, [40, 0, 0, 0, 0, 40])
  expect unpaid.texts(css(".greeted .name, .greeted .doubts")) == ["The cook ♥", "427"]
  expect unpaid.texts(purse) == ["Purse: 175"] and unpaid.count(reckoning) == 0
  expect unpaid.texts(his_work) == rival
}

test "a bribe buys nothing if the sitter would have been wed anyway" {
  set_time_limit(120s)
  tab = reach_second_dock(first: [0, 55, 0, 0, 0, 0])
  bribe(tab, "cook")
  deliver(tab, [0, 0, 0, 0, 0, 0])
  expect tab.texts(headline) == ["Archduke Pomfret marries Infanta Isaura!"]
  expect tab.texts(purse) == ["Purse: 25"]
  expect tab.texts(reckoning) == ["Your 80 crowns bought nothing."]
}

// The cook would have had only 2,491 doubts.
test "a bribe buys nothing if another wrong person is wed" {
  set_time_limit(120s)
  tab = reach_second_dock()
  bribe(tab, "cook")
  deliver(tab, [56, 0, 0, 0, 40, 40])
  expect tab.texts(headline) == ["Archduke Pomfret marries the cousin!"]
  expect tab.texts(doubts)[..2] == ["6,336", "2,836"]
  expect tab.is_visible("You lose your fee of 457 crowns.") and tab.texts(purse) == ["Purse: 95"]
  expect tab.texts(reckoning) == ["Your 80 crowns bought nothing."]
}
