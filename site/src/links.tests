// People have shared links to seasons, so the answers here were recorded from the page as it was
// first published. If one changes, an old link opens a different game: mend the code, not these.
import codec
import sha256
import ./face { Face }
import ./people { People }
import ./season { Season, Seed }

fn levels(face: Face) -> Text {
  [face.brow, face.eyes, face.nose, face.ears, face.mouth, face.neck]
    .map(level => "{level}".pad_start(4))
    .join("")
}

// All that a season's number decides.
fn described(seed: Seed) -> Text {
  var lines = List<Text>()
  for index, commission in Season(seed).commissions {
    people = People.of(seed, index)
    couple = "{people.name(:sitter)} for {people.suitor_name()} of {people.realm()}"
    lines.push("{couple}, at {commission.rate} a touch")
    lines.push("  ideal   {levels(commission.portrait.ideal)}")
    for passenger in commission.ship.passengers {
      lines.push("  {passenger.role.name.pad_end(8)}{levels(passenger.face)}")
    }
  }

  lines.join("\n")
}

// One hash of a thousand seasons, which are `step` apart.
fn fingerprint(first: Seed, step: Int) -> Text {
  var text = ""
  for i in 0..1000 { text.add(described(first + i * step)) }
  codec.hex(sha256.sha256(text))
}

// The columns are the brow, eyes, nose, ears, mouth and neck.
test "season 1 has the commissions that it has always had" {
  expect described(1) == """
    Prince Fenwick for Queen Hildegund of Brume, at 1 a touch
      ideal      0   0 100   0 100 100
      sitter    59  67  32  64  43  39
      cousin    57  66  36  33  19  70
      cook      83  67  33  65  82  73
    Infanta Isaura for Archduke Pomfret of Lesser Quince, at 2 a touch
      ideal    100 100 100 100   0   0
      sitter    44  32  43  37  63  60
      cousin    84  28  15  37  19  62
      cook      85  32  23  36  66  16
      captain   48  36  41  82  29  84
    Lord Barnaby for Empress Theodosia of the Mumbling Isles, at 3 a touch
      ideal      0 100 100   0   0 100
      sitter    56  39  43  61  58  38
      cousin    60  18  41   9  54  80
      cook       7  35  23  62  10  36
      chaplain  54  15  80  61  12  41
      jester    53  82  44  59  16  11
    Duchess Zenobia for Doge Anselmo of Porto Fiasco, at 4 a touch
      ideal    100   0 100 100 100 100
      sitter    35  56  39  33  35  35
      cousin    71  53  42   9  70  38
      cook      71  80  38  66  39  31
      captain   31  60  73   6  35  77
      chaplain  67  60  78  35  15  31
      jester    84  13  38  37  39   9
    Count Casimir for Margravine Grizelda of Upper Drizzle, at 5 a touch
      ideal    100 100   0 100   0 100
      sitter    43  40  58  34  67  42
      cousin    94  13  61  81  67  45
      cook      40  39  15  78  68  16
      captain   44  42  27  37  94  86
      jester    80  36  85  32  71  79
      goat      41  38  11  14  36  42
    """
}

test "2,000 seasons, from the first to the last, have the commissions that they've always had" {
  expect fingerprint(1, 1) == "2c5fce417f55150d4ceeab5c71adbcf0246487705b4405f7431d2bd85c59f374"
  expect fingerprint(999, 1000)
    == "c70537a2b73f912da12f9b12a525b6245f54f6dc4e7bf78140e2d05679ae2b58"
}
