# A Flattering Likeness

You are a court painter, and your portrait is going abroad to arrange a marriage. Flatter it for as
long as you dare: the suitor weds whichever passenger looks most like the picture, and that may be
the cook.

- **Hold the button,** or Space, to shift a feature toward the suitor's taste. Each touch raises
  your fee. **Let go** to fix it and move on. A quick tap leaves it as it is, and leaving the page
  counts as letting go.
- **Look at the passengers first.** Every touch of a feature marked ▲ helps that passenger's
  chances, even past their pin on the ruler, and every touch of a ▽ hurts them. The wrong wedding
  pays nothing.
- **A season is five commissions,** with fuller ships, better pay and a quicker brush. At the end
  your purse is judged against a rival's, and you can copy a link to the same season for a friend.

The browser keeps your best purse and whether the sound is on. A reload abandons the season.

    stet run --watch    # serves it at http://127.0.0.1:8080, and needs Node 22.15 or later
    stet prove
    stet test --scripts # some of the tests need Chromium
    stet release        # writes the site to site/dist

It's written in Stet, whose pages are experimental. This one has been tried only in Chromium.

## Questions for the owner

The spec doesn't settle these. Each says what the page does today.

- **Should a season survive a reload?** Up to five portraits are lost without warning, and a phone
  may reload a tab by itself. Saving the season would keep them.
- **Should there be a way to paint without holding?** Software that sends only a click, as some
  assistive tools do, can't get past the first feature. The ruler has no spoken values either.
- **Should the legend for ▲ be reworded?** It says that the portrait "grows like them". Past their
  pin it grows less like them, though they still gain on the sitter, so overshooting looks safe and
  isn't.
- **Should a damaged link say so?** One that ends in `?season=1.` opens a random season, silently.
- **Should an early hold count?** One that starts in a screen's first 400 ms does nothing, however
  long it lasts. That pause guards against double clicks.
- **Should Ctrl+Space paint?** It counts as Space, so a shortcut can spend a feature.
- **Do short screens need a layout of their own?** On a phone held sideways, or at 320 by 568, the
  button has to be scrolled to.

## The rules

A face is six features, each from 0 to 100. The suitor's *doubts* about a passenger are the six gaps
from the portrait, squared and added up. Hats, hair and complexion count for nothing.

These are **proved,** for every face, ship and season:

- The suitor greets a passenger with the fewest doubts. A tie goes to the sitter, or else to
  whoever is listed first.
- An unaltered portrait always identifies the sitter, and earns the retainer. Nobody else aboard
  has the sitter's face, and no two passengers have the same role.
- A touch changes only the current feature of the current commission, by one step toward the
  suitor's taste and never past it. Each such step raises the fee by the agreed rate.
- Moving on fixes that one feature. No later move in the game changes it, and the passengers and
  terms never change at all. A commission that hasn't been reached is still a true likeness.
- Each commission goes from studio to voyage to wedding, and the gallery follows the fifth. No stage
  is skipped or gone back to. Only a finished portrait is shipped, and one always can be.
- A portrait earns its fee if the sitter is greeted, and otherwise nothing. The purse starts empty,
  and gains those earnings once, at the wedding. Nothing else changes it.
- Flattering everything to the limit always weds the wrong person.
- A passenger is marked for just the features that are 10 or more from the sitter's. Each touch of a
  ▲ cuts the sitter's lead in doubts over that passenger, and each touch of a ▽ adds to it.
- The rival's portrait always identifies the sitter. That it's a bold one is only tested, and it
  isn't always the boldest.
- Dealing a season never panics, and leaves none of its cast ashore.

The proofs stop at the page. The compiler checks that it touches a season, or moves on, only in the
code for a stroke. But nothing proves when a stroke starts or ends, what is drawn, or that a season
is replaced only from the gallery. Nor is it proved that the deal ends, since it draws ships until
one is a risk. The rules on how a season changes cover every method of `Season`, even a new one, but
wouldn't stop a plain function in season.stet from changing its stage or replacing a commission.

These are **only tested:**

- All that the page shows: the ruler, the apprentice, the doubts, the purse and the gallery. Every
  passenger's name and drawn face is read back before the first stroke in four whole seasons, and
  their marks in season 1, on a wide screen and a phone. Nothing covers a name on the ruler, in two
  whole seasons on three sizes of screen.
- That holding and letting go, by pointer, finger or key, make the right touches and move on once,
  even when they're interrupted or doubled. Two keys and the mouse are compared with a plain model,
  and each way of holding is tried with a second key or mouse button down. After each event, tests
  check that the brush moves only while it's held, and is held only while there's a feature to
  paint.
- That leaving the page counts as letting go. Only test/leaving.mjs tries losing the focus and being
  hidden separately.
- That a season's number always gives the same commissions, and that its link opens them. Season 1
  is written out in site/src/links.tests, and 2,000 seasons are pinned there by hashes. A change to
  the deal, or to the names, would change what shared links open. The address never names a season
  other than the one being played.
- That the best purse is kept.

Tests play the sound, but nothing checks how it sounds. The page hasn't been tried with a screen
reader.

## The code

It's all in site/src, apart from the test scripts in test/.

| Part | Files |
|-|-|
| The rules | face, ship, portrait, commission, season |
| Dealing and judging | casting, maestro, reading, honors |
| State and input | game, sound |
| Screens | app, welcome, studio, arrival, gallery |
| Their parts | letter, passengers, gauge, apprentice, tally, harbor |
| Drawings and prose | figure, costume, painting, scenery, people, words |

The page uses Stet's look and icons. It leaves out extra/data_table, since the doubts are a bar
chart with nothing to sort or filter, and widgets/shortcuts, which hears presses but not releases.
