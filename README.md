# A Flattering Likeness

You are a court painter, and your portrait is going abroad to arrange a marriage. The more you
flatter it, the more you are paid. But the suitor weds whichever passenger on the ship looks most
like the picture, and that may be the cook.

The game is a web page with no server, and is written in Stet.

## Running it

You need Stet and Node 22.15 or later, and the tests need Chromium.

    stet run --watch     # serves the game at http://127.0.0.1:8080
    stet prove           # proves the rules
    stet test --scripts  # runs the tests
    stet release         # writes the site to site/dist

## Playing

A face has six features, each measured from 0 to 100. The portrait starts as a true likeness of the
sitter, and you paint the brow, eyes, nose, ears, mouth and neck in turn. **Hold the button,** or
Space, and each *touch* of the brush moves the feature one step toward the suitor's taste. **Let
go** to fix it for good. A quick tap leaves it as it is.

Your fee is 25 crowns, and each touch adds an amount called the *rate*. When the ship arrives, the
suitor takes the six gaps between the portrait and each passenger, squares them and adds them up.
That sum is the suitor's *doubts*, and the passenger with the fewest is wed. Hats, hair and
complexion count for nothing. You are paid only if the sitter is wed.

So look at the passengers first. Every touch of a feature marked ▲ helps that passenger's chances,
even past their pin on the ruler, and every touch of a ▽ hurts them.

A *season* is five commissions. The ships get fuller, the brush gets quicker, and the rate rises
from 1 crown to 5. In the gallery at the end, your purse is judged against a rival's, and you can
copy a link to the same season for a friend.

### An example

Start the game, open <http://127.0.0.1:8080/?season=1> and press "Take up the brush". Hold the eyes
and the nose until the button says "Perfection! Now let go", and tap through the other features.
Then send the portrait.

| | brow | eyes | nose | ears | mouth | neck | Doubts |
|-|-|-|-|-|-|-|-|
| The suitor's taste | 0 | 0 | 100 | 0 | 100 | 100 | |
| Your portrait | 59 | 0 | 100 | 64 | 43 | 39 | |
| Prince Fenwick, the sitter | 59 | 67 | 32 | 64 | 43 | 39 | 67² + 68² = 9,113 |
| The cousin | 57 | 66 | 36 | 33 | 19 | 70 | 2² + 66² + 64² + 31² + 24² + 31² = 10,954 |
| The cook | 83 | 67 | 33 | 65 | 82 | 73 | 24² + 67² + 67² + 1² + 39² + 34² = 12,232 |

Prince Fenwick is wed, and you are paid 25 + 67 + 68 = 160 crowns.

To try again, open the link in a private window, and hold the mouth to the limit as well. Those 57
touches take it further from his mouth and nearer to the cook's, so the doubts are 12,362, 16,939
and 11,035. The cook is wed, and you lose your fee of 217 crowns.

### Passions, bribes and the Maestro

From the second commission on, the suitor has a *passion* for one feature, and each touch of it pays
three times the rate. It's marked ★ in the letter, and named on the portrait's frame.

Those commissions begin at the dock, where you may pay one passenger 40 times the rate to stay
ashore. Choosing is free, and the bribe leaves your purse for good when you go on to the studio.
Whoever is paid has no part in the studio, the voyage or the doubts. You can't pay the sitter, or
more than you have. Nor can you pay someone without whom flattering everything to the limit would
wed the sitter, and the dock names them whatever your purse. The wedding calls a bribe well spent
only if the sitter is wed and wouldn't have been without it. The gallery shows each bribe under its
portrait.

Your rival, the Maestro, seeks the highest fee on the same terms, and can always afford a bribe.
Every wedding sets his touches beside yours, and names anyone he paid. He takes it badly if your
pay, less your bribe, is more than his, less his.

## The finer rules

### Presses

- A key, pointer or finger holds the brush until that same thing comes up, and the first touch comes
  after 200 ms. Meanwhile other presses do nothing, and the right-click menu stays shut. Leaving or
  reloading the page counts as letting go.
- A press in a screen's first 400 ms may be half of a double click, so it chooses nobody and doesn't
  move the season on. On the brush it waits, and makes its first touch at 600 ms if it's still down.
  If it's let go sooner, or the page is left, it spends nothing. The oldest of several such presses
  gets the brush, and a later press does nothing while one is waiting.
- A key that was already down when a screen appeared does nothing, whether it repeats or is let go.
  Space or Enter that's pressed with Ctrl, Alt or Meta starts no stroke.
- Some software sends a click with no press or release. One such click takes up the brush, and only
  the next, or leaving the page, lets it go. It does nothing in a screen's first 400 ms, or while
  something else holds the brush or is waiting to.

### What the browser keeps

- The browser keeps your best purse, which is counted at the fifth wedding, and whether the sound is
  on. It also keeps one season, from the press that begins it until its gallery.
- The welcome screen says where you were, and "Carry on" leads to the screen that you left, with no
  fee or bribe counted twice. A voyage starts again, and an unpaid choice at the dock is cleared.
  "Paint a new season" drops the kept season, and acts as it does in the gallery.
- A link to the kept season offers to carry it on. A damaged link says that it's damaged, and offers
  the kept season or else a different one. A link to another season warns that it replaces yours,
  which it does only when you take up the brush. Opening a link and pressing nothing never costs you
  your season, and the address never names a season other than the one being played.
- Only one page plays, and it's the one where you last pressed "Take up the brush", "Carry on" or
  "Paint a new season". Any other page in mid-season is *overtaken*, and changes nothing that's
  kept, even if its voyage ends. It goes back to the welcome screen, which says "You have played on
  in another page." in place of any line about a damaged link.
- A gallery stays as it is, but warns that "Paint a new season" replaces any season that's
  unfinished. If a welcome screen has missed another page's play, so that its button or its warning
  is wrong, pressing that button only puts the screen right.
- If what's kept can't be read, or the browser keeps nothing, the game starts afresh. It says
  nothing of that, or of the sound and the best purse. Where nothing is kept, each page plays on its
  own.

### Small screens and high contrast

From 320 by 550 upright, and from 660 by 360 sideways, each screen shows these things together.

| Screen | In sight together |
|-|-|
| Welcome | Where you were, any line about another page, and the buttons |
| Dock | The passengers, their marks, the passion, the price and the button |
| Studio | The portrait, its fee, the ruler, the button, the apprentice's remark, the passion and every passenger |
| Voyage | The harbor, its words and its button |
| Wedding | The portrait, the couple's faces, who marries whom, the pay and the button |

A voyage or a wedding opens at the top of the page, and the doubts and the Maestro may go below. A
short studio puts the hint, the legend and the letter below. The line on who stays ashore goes below
too, there and on any phone. In a window that's under 993 wide or 673 high, the welcome screen
leaves out how to play if it offers to carry on or tells of another page.

A device with only a touch screen isn't told to hold Space. With forced colors, as in high-contrast
mode, the ruler and the bars of doubts are drawn in your own colors, dark or light.

## What is proved

These hold for every face, ship and season.

- Of those who sail, the suitor weds one with the fewest doubts. A tie goes to the sitter, or else
  to whoever is listed first. Everyone at the dock sails, apart from whoever was paid.
- Whoever stays ashore, an unaltered portrait identifies the sitter and earns 25 crowns, and
  flattering everything to the limit weds the wrong person.
- Every ship has its full cast, with one passenger in each role, and nobody else has the sitter's
  face. Making up a season never crashes.
- A passenger is marked for just the features that are 10 or more from the sitter's. Each touch of a
  ▲ cuts the sitter's lead in doubts over that passenger, and each touch of a ▽ adds to it.
- Every suitor but the first has a passion, for the feature with the most ▲ marks before any bribe.
  A tie goes to the one painted last. The passion, the rate and the suitor's taste never change.
- A touch moves only the feature under the brush, by one step toward the suitor's taste and never
  past it. It raises the fee by the rate, or three times that for the passion. Moving on fixes that
  one feature for good. Nothing is painted at the dock, or in a commission that hasn't been reached.
- Each commission goes from dock to studio to voyage to wedding, though the first has no dock, and
  the gallery follows the fifth. No stage is skipped or gone back to. Only a finished portrait is
  shipped, and it can always be shipped.
- A commission has one bribe at most, which is paid as you leave the dock, and after that who sails
  never changes. Its price and who can be paid are exactly as given above. If it's called well
  spent, the one who was paid would otherwise have been wed.
- The purse starts empty, and gains a portrait's fee once, at the wedding, if the sitter is wed.
  It's always the fees that were paid less the bribes, and is never below zero.
- The Maestro's portrait always identifies the sitter, and nothing that you paint or pay changes
  what he does. He bribes only if that strictly beats the best portrait he found with everyone
  aboard.
- "Carry on" gives the commission, screen, passengers, painted faces, bribes and purse that were
  last kept. The season is played again from its number, touches and bribes, and the result is
  checked on every load.
- A page is overtaken once the browser has kept a different press from the one that it last saw
  there. If it isn't overtaken, the kept season is just as it left it, or else the browser's data
  has been cleared. It's never overtaken while what's kept is unchanged.

The proofs follow one page at a time, and cover the rules but not the page. They don't show that a
search ends, whether it's the Maestro's or the search for a ship on which flattery is a risk. The
compiler does check that only game.stet can change the season. It also checks that the page paints
only during a stroke and bribes only on leaving the dock, except when it replays a kept season.

## What is only tested

The tests are in site/src and test/, and their files say what they try. They are the only check of
the following.

- The page changes its season only by the proved moves, so it never goes back, repaints a feature or
  changes who sails. It replaces a begun season only from the gallery or on being overtaken.
- The page shows the right faces, marks, ruler, remarks, doubts, purse and gallery. It fits each
  size of screen with no text under 10 pixels in the studio, and its marks show with forced colors.
- Presses follow the rules above, and whoever is chosen at the dock can be paid.
- Every move is kept, passes its check on loading, and leads back to the same feature. The rules
  above on links, the best purse and damaged or full storage hold.
- A page notices in time that it's overtaken, so several pages together never undo a feature, a
  bribe or a wedding, or bring back a finished season.
- Every bribe that saves a wedding is called well spent. The Maestro's portrait is a bold one, and
  he pays a bribe that helps.
- A season's number always gives the same commissions. A change to the deal or to the names would
  change what shared links and kept seasons open, so 2,000 seasons are pinned by hashes.

## Limits

- Stet's pages are experimental. This one has been tried only in Chromium, and not with a screen
  reader. The ruler has no spoken values, and nothing checks how the sound sounds.
- If storage fills up in mid-season, the game plays on and says nothing. A reload then offers the
  last move that fitted.
- If the browser drops a page and loads it afresh when you return, a gallery is gone, as it is after
  a reload. The line about another page then needs a browser with the Navigation API.
- A browser has no lock on what it keeps. If two pages save within a few milliseconds, one save may
  be lost, and both pages may go back to the welcome screen.
- The Maestro doesn't always find the best portrait. In commissions two to five of the first 100
  seasons, his touches earned 0.8% less than the best on average, and 12% less at worst. In 24 of
  those 400 he paid a bribe that a perfect painter could have matched without.
- A double click so slow that its second press comes after 400 ms counts as a tap.
- With a scrollbar, the apprentice's longest remark loses its last line in a window from 897 to 911
  wide.
- The layouts were measured in Liberation Serif. A wider typeface can clip a passenger's name, or
  push a line or the edge of the button off the bottom of the screen.
- The welcome screen can say "1 crowns".

## The code

The page is in site/src, and the scripts that drive the built site are in test/.

| Part | Files |
|-|-|
| The rules | face, ship, portrait, commission, season |
| The deal | casting, marks, passion |
| Judging a portrait | outlook, maestro, honors |
| The season in play | game, voyage, invitation, watchman |
| What's kept, and which page plays | bookmark, shelf, keeping, turn, history, best_purse |
| Input and sound | brush, keys, screen, sound |
| Screens | app, welcome, dock, studio, arrival, gallery |
| Their parts | letter, passengers, gauge, pins, apprentice, tally, harbor, turn_button |
| Drawings and prose | figure, costume, painting, scenery, people, words |

The page uses Stet's look and icons. It leaves out widgets/shortcuts, which hears presses but not
releases. It also leaves out extra/data_table, since the doubts are a bar chart with nothing to
sort, and for the two rows of touches it added 28 KB and was wider than a small phone.
