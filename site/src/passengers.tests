import test_tabs { BrowserTab, css }
import ./measuring { drawn_face, shows }
import ./people { People }
import ./playing { begin, deliver, go_on, leave_wedding, paint, tap_through }
import ./season { Season, Seed }

with test_tabs

// Worked out by hand from the faces of season 1, which are in links.tests.
const cards: List<List<Text>> = [
  [
    "Prince Fenwick: your sitter",
    "The cousin: ▲ smaller ears, ▲ longer neck, ▽ smaller mouth",
    "The cook: ▲ wider mouth, ▲ longer neck, ▽ higher brow",
  ],
  [
    "Infanta Isaura: your sitter",
    "The cousin: ▲ higher brow, ▲ smaller mouth, ▽ shorter nose",
    "The cook: ▲ higher brow, ▲ shorter neck, ▽ shorter nose",
    "The captain: ▲ bigger ears, ▲ smaller mouth, ▽ longer neck",
  ],
  [
    "Lord Barnaby: your sitter",
    "The cousin: ▲ smaller ears, ▲ longer neck, ▽ smaller eyes",
    "The cook: ▲ lower brow, ▲ smaller mouth, ▽ shorter nose",
    "The chaplain: ▲ longer nose, ▲ smaller mouth, ▽ smaller eyes",
    "The jester: ▲ bigger eyes, ▲ smaller mouth, ▽ shorter neck",
  ],
  [
    "Duchess Zenobia: your sitter",
    "The cousin: ▲ higher brow, ▲ wider mouth, ▽ smaller ears",
    "The cook: ▲ higher brow, ▲ bigger ears, ▽ bigger eyes",
    "The captain: ▲ longer nose, ▲ longer neck, ▽ smaller ears",
    "The chaplain: ▲ higher brow, ▲ longer nose, ▽ smaller mouth",
    "The jester: ▲ higher brow, ▲ smaller eyes, ▽ shorter neck",
  ],
  [
    "Count Casimir: your sitter",
    "The cousin: ▲ higher brow, ▲ bigger ears, ▽ smaller eyes",
    "The cook: ▲ shorter nose, ▲ bigger ears, ▽ shorter neck",
    "The captain: ▲ shorter nose, ▲ longer neck, ▽ wider mouth",
    "The jester: ▲ higher brow, ▲ longer neck, ▽ longer nose",
    "The goat: ▲ shorter nose, ▲ smaller mouth, ▽ smaller ears",
  ],
]

fn card(place: Int) -> Text { ".passenger:nth-child({place + 1})" }

fn shown_cards(tab: BrowserTab) -> List<Text> {
  List.filled_by(tab.count(css(".passenger")), place => {
    name = tab.texts(css("{card(place)} h3")).join("")
    marks = tab.texts(css("{card(place)} .quirk")).join(", ")
    "{name}: {marks}"
  })
}

// What is left of a card on a phone, such as "cook: ▲ mouth, ▲ neck, ▽ brow".
fn shortened(full: Str) -> Text {
  if full.ends_with("your sitter") { return "sitter: " }
  kept = full.words().list().filter(word => word != "The" and not word.ends_with("er"))
  kept.join(" ")
}

test "every passenger is shown beforehand, with how they differ from the sitter" {
  tab = begin()
  expect tab.texts(css(".passenger h3")) == ["Prince Fenwick", "The cousin", "The cook"]
  expect tab.texts(css(".passenger:nth-child(2) .quirk"))
    == ["▲ smaller ears", "▲ longer neck", "▽ smaller mouth"]
  expect tab.texts(css(".passenger:nth-child(3) .quirk"))
    == ["▲ wider mouth", "▲ longer neck", "▽ higher brow"]
}

test "the current feature is marked on the passengers who differ in it" {
  tab = begin()
  expect tab.texts(css(".quirk.current")) == ["▽ higher brow"]
  paint(tab, [0, 0, 0, 0])
  expect tab.texts(css(".quirk.current")) == ["▽ smaller mouth", "▲ wider mouth"]
}

test "every ship's passengers are named and marked before the first stroke" {
  set_time_limit(120s)
  tab = begin()
  for ship in cards {
    expect shown_cards(tab) == ship
    tap_through(tab, 1)
  }
}

test "at each dock, the passengers are named, marked and drawn with their own faces" {
  set_time_limit(120s)
  tab = begin()
  for index in 1..5 {
    deliver(tab, [0, 0, 0, 0, 0, 0])
    go_on(tab)
    expect tab.is_focused("Let them all sail") and tab.count(css(".dock .letter")) == 1
    expect shown_cards(tab) == cards[index]
    for place, passenger in Season(1).commissions[index].ship.passengers {
      expect shows(tab, card(place), passenger)
    }

    go_on(tab)
  }
}

test "a phone has every passenger's name and marks, in fewer words" {
  set_time_limit(120s)
  tab = begin()
  tab.resize(360, 720)
  for ship in cards {
    expect shown_cards(tab) == ship.map(shortened)
    tap_through(tab, 1)
  }
}

// The mouth ends at 100, which is 18 past the cook's pin.
test "the legend warns that a ▲ goes on helping a passenger past their pin, and so it does" {
  tab = begin()
  expect tab.texts(css(".legend span")) == [
    "▲ Every touch of this helps their chances, even past their pin.",
    "▽ Every touch of this hurts their chances.",
  ]

  deliver(tab, [0, 0, 0, 0, 57, 0])
  expect tab.texts(css(".doubts")) == ["3,249", "8,504", "2,058"]
  expect tab.is_visible("Queen Hildegund marries the cook!")
  expect tab.is_visible("The cook accepts, but insists on doing the cake. The alliance is off.")
  expect tab.is_visible("You lose your fee of 82 crowns.")
}

// The page deals in JavaScript and the test doesn't, so this also shows that the two agree.
test "everyone who sails is drawn with their own name and face, in four whole seasons" {
  set_time_limit(120s)
  seed: Seed = each(1, 2, 31_415, 999_999)
  tab = begin(seed: seed)
  var sitters = List<Text>()
  for index, commission in Season(seed).commissions {
    people = People.of(seed, index)
    aboard = commission.ship.passengers
    sitters.push(people.name(:sitter))
    expect tab.texts(css(".passenger h3")) == aboard.map(other => people.label(other.role))
    for place, passenger in aboard { expect shows(tab, card(place), passenger) }
    expect shows(tab, ".canvas", aboard[0])
    expect drawn_face(tab, ".cameo") == commission.portrait.ideal

    deliver(tab, [0, 0, 0, 0, 0, 0])
    for place, passenger in aboard {
      expect shows(tab, ".tally li:nth-child({place + 1})", passenger)
    }

    leave_wedding(tab)
  }

  expect tab.texts(css(".plaque")) == sitters
}
