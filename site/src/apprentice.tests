import test_tabs { css }
import ./playing { begin, gains, hold_for, paint }

with test_tabs

test "the apprentice's first advice stays until the first feature is fixed" {
  tab = begin(seed: 870_603)
  whisper = css(".apprentice p")
  advice = "See who else is sailing before you start, Master."
  expect tab.texts(whisper) == [advice]
  tab.key_down("space")
  hold_for(tab, 5)
  expect gains(tab) == ["+5"] and tab.texts(whisper) == [advice]
  tab.key_up("space")
  expect tab.texts(whisper) == ["Anyone would still know Lord Barnaby."]
}

// The cousin starts 2,519 doubts behind the sitter. Each touch of the ears takes 62 from that, and
// each touch of the mouth adds 48.
test "the apprentice judges each stroke, but only once it's too late" {
  tab = begin()
  whisper = css(".apprentice p")
  paint(tab, [0, 0, 0])
  expect tab.texts(whisper) == ["Anyone would still know Prince Fenwick."]
  tab.key_down("space")
  hold_for(tab, 41)
  expect tab.texts(whisper) == ["Anyone would still know Prince Fenwick."]
  tab.key_up("space")
  expect tab.texts(whisper) == ["Master, that’s the cousin! Is there a ▽ left to save us?"]
  paint(tab, [1])
  expect tab.texts(whisper) == ["Careful. It has a look of the cousin."]
  paint(tab, [50])
  expect tab.texts(whisper) == ["I can’t look, Master."]
}
