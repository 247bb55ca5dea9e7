# A Flattering Likeness

You are a court painter, and your portrait is going abroad to arrange a marriage. Flatter it for as
long as you dare: the suitor weds whichever passenger looks most like the picture, and that may be
the cook.

- **Hold the button,** or Space, to shift a feature toward the suitor's taste. Each touch raises
  your fee. **Let go** to fix it and move on. A quick tap leaves it as it is, and leaving the page
  counts as letting go.
- **Look at the passengers first.** Every touch of a feature marked ▲ helps that passenger's
  chances, even past their pin on the ruler, and every touch of a ▽ hurts them. The wrong wedding
  pays nothing.
- **A season is five commissions,** with fuller ships, better pay and a quicker brush. At the end
  your purse is judged against a rival's, and you can copy a link to the same season for a friend.

If a link is damaged, the welcome screen says so, and you get a different season. The browser keeps
your unfinished season, your best purse, which is counted at the fifth wedding, and whether the
sound is on.

    stet run --watch    # serves it at http://127.0.0.1:8080, and needs Node 22.15 or later
    stet prove
    stet test --scripts # some of the tests need Chromium
    stet release        # writes the site to site/dist

It's written in Stet, whose pages are experimental. This one has been tried only in Chromium.

## Passions and bribes

These are for commissions two to five.

- **The suitor has a passion** for the feature with the most ▲ marks on the ship as dealt. A tie
  goes to the one painted last. Each touch of it pays three times the rate, and a bribe never moves
  it. It's marked ★ in the letter, and named on the portrait's frame.
- **At the dock you may pay one passenger to stay ashore,** for 40 times the rate. Choosing is free.
  The price leaves your purse when you go on to the studio, and never comes back. Whoever is paid
  has no part in the studio, the voyage or the doubts. Nothing acts in the dock's first 400 ms.
- You can't pay the sitter, or more than you have. Nor can you pay someone without whom flattering
  everything to the limit would wed the sitter. The dock names them, whatever your purse.
- The wedding calls a bribe well spent only if the sitter is wed, and wouldn't have been with
  everyone aboard. The gallery shows each bribe under its portrait.
- **Your rival, the Maestro,** has the same terms, and can always afford a bribe. He seeks the
  highest fee, and bribes only if that leaves him strictly better off. What you do never changes
  what he does. His earnings are his fee less his bribe, and he takes it badly if yours, counted the
  same way, are higher. Every wedding, the first too, sets his touches beside yours and names anyone
  he paid.

## Carrying on

- **One season is kept,** from "Take up the brush" or "Paint a new season" until its gallery. The
  welcome screen then says where you were, and "Carry on" leads to the screen that you left, with
  the same passengers, portraits, bribes and purse. No fee or bribe is counted twice.
- A voyage starts again from its beginning, and a choice at the dock that wasn't paid for is
  cleared. A reload in the middle of a stroke counts as letting go.
- "Paint a new season", under that button, drops the kept season and acts as it does in the gallery.
- A link to the kept season carries it on, and a damaged link offers it too. A link to another
  season warns that it replaces yours, which it does only when you take up the brush. Opening a link
  and pressing nothing never costs you your season.
- **Only one page plays:** the one where you last pressed "Take up the brush", "Carry on" or "Paint
  a new season". Any other that's in mid-season changes nothing that's kept, even if its voyage
  ends. It goes back to the welcome screen, which adds "You have played on in another page." in
  place of any line about a damaged link.
- A gallery stays as it is. While another season is unfinished, it warns that "Paint a new season"
  replaces that.
- If a welcome screen has missed what another page did, and its button or its warning is wrong, a
  press of that button only puts the screen right.
- If what's kept can't be read, or the browser keeps nothing, the game starts afresh and says
  nothing of it, or of the sound and the best purse. Where nothing is kept, each page plays on its
  own.

## Holding the brush

- A press by key, pointer or finger holds the brush until that same thing comes up, and the first
  touch comes after 200 ms. Other presses do nothing meanwhile, and the right-click menu stays shut.
- A press in a screen's first 400 ms may be half of a double click, so it waits. If it's still down
  at 600 ms it's a stroke, and makes its first touch then. If it's let go sooner, or the page is
  left, it spends nothing. Of several such presses, the oldest that's still down gets the brush, and
  a later press does nothing while one is waiting.
- On every screen, a key that was already down does nothing, whether it repeats or is let go. Space
  or Enter that's pressed with Ctrl, Alt or Meta starts no stroke.
- A bare click, which software sends with no press or release, takes up the brush. Only the next
  one, or leaving the page, lets it go. It does nothing in a screen's first 400 ms, or while
  something else holds the brush or is waiting to.

## Small screens and high contrast

From 320 by 550 upright, and from 660 by 360 sideways, the portrait, its fee, the ruler, the button,
the apprentice's remark, the passion and every passenger are in sight together. On a screen that's
too short for its usual layout, the hint, the legend and the letter go below. So does the line on
who stays ashore, there and on any phone. At the dock, the passengers, their marks, the passion, the
price and the button are in sight together.

A voyage shows the harbor, its words and its button. A wedding shows the portrait, the couple's
faces, who marries whom, the pay and the button. Each opens at the top of the page and needs no
scrolling, though the doubts and the Maestro may go below.

On the welcome screen, where you were, "Carry on" and "Paint a new season" are in sight together.
The line about another page is in sight with the buttons too. To make room, a welcome screen with
either leaves out how to play, as it does in any window that's under 993 wide or 673 high. A device
with only a touch screen isn't told to hold Space.

With forced colors, as in high-contrast mode, the ruler and the bars of doubts are drawn in your own
colors, dark or light.

## Limits

- If storage fills up in mid-season, the game plays on and says nothing. A reload then offers the
  last move that fitted.
- If the browser has dropped a page, and loads it afresh when you return, a gallery is gone as it is
  after a reload. The line about another page then needs a browser with the Navigation API.
- A browser has no lock on what it keeps. If two pages save within a few milliseconds, one save may
  be lost, and both pages may go back to the welcome screen.
- The Maestro doesn't always find the best portrait. In the first 100 seasons, his touches in
  commissions two to five earned 0.8% less than the best on average, and 12% less at worst. In 24 of
  those 400 he paid a bribe that a perfect painter could have matched without.
- The ruler has no spoken values.
- A double click so slow that its second press comes after 400 ms counts as a tap.
- The sizes at which the layout changes were measured in Liberation Serif. In a wider typeface, a
  screen just above one of them may lose a line at its bottom edge.

## The rules

A face is six features, each from 0 to 100. The suitor's *doubts* about a passenger are the six gaps
from the portrait, squared and added up. Hats, hair and complexion count for nothing. The *rate* is
what a touch pays: 1 crown in the first commission, rising to 5 in the fifth.

These are **proved,** for every face, ship and season:

- Of those who sail, the suitor greets one with the fewest doubts. A tie goes to the sitter, or else
  to whoever is listed first. Everyone at the dock sails, apart from whoever was paid.
- Whoever stays ashore, an unaltered portrait identifies the sitter and earns 25 crowns, and
  flattering everything to the limit weds the wrong person.
- Every ship has its full cast, with one passenger in each role, and nobody else has the sitter's
  face. Making up a season never crashes.
- A touch changes only the feature under the brush, by one step toward the suitor's taste and never
  past it. Each step raises the fee by the rate, or three times that for the passion. Nothing is
  painted at the dock.
- Every suitor but the first has a passion, for the feature with the most ▲ marks before any bribe.
  A tie goes to the one painted last.
- Moving on fixes that one feature for good. The rate, the passion and the suitor's taste never
  change. A commission that hasn't been reached is still a true likeness.
- Each commission goes from dock to studio to voyage to wedding, though the first has no dock, and
  the gallery follows the fifth. No stage is skipped or gone back to. Only a finished portrait is
  shipped, and it can always be shipped.
- A commission has one bribe at most, which costs 40 times the rate and is paid as you leave the
  dock. After that, who sails never changes. If you can afford it, you can pay any passenger but the
  sitter, unless flattering everything to the limit would then wed the sitter.
- A portrait earns its fee if the sitter is greeted, and otherwise nothing. The purse starts empty,
  and gains those earnings once, at the wedding. It's always the fees that were paid less the
  bribes, and is never below zero.
- If a bribe is called well spent, the one who was paid would otherwise have been wed. That it's
  called so just when it saved the sitter's wedding is only tested.
- A passenger is marked for just the features that are 10 or more from the sitter's. Each touch of a
  ▲ cuts the sitter's lead in doubts over that passenger, and each touch of a ▽ adds to it.
- The Maestro's portrait always identifies the sitter, and nothing that you paint or pay changes
  what he does. He bribes only if that beats the best portrait he found with everyone aboard. That
  his portrait is a bold one, and that he pays a bribe that helps, are only tested.
- "Carry on" gives the commission, screen, passengers, painted faces, bribes and purse that were
  last kept. The season is played again from its number, touches and bribes, and the result is
  checked on every load. That the check always passes is only tested.
- A page is *overtaken* once the browser has kept a different press from the one that it last saw
  there. If it isn't overtaken, the kept season is just as it left it, or else the browser's data
  has been cleared. It's never overtaken while what's kept is unchanged. That the page keeps each
  press, notices in time and then makes no move is only tested.

The proofs leave these gaps:

- **They follow one page at a time.** The last rule says when a page has to stop. That several pages
  together never undo a feature, a bribe or a wedding, or bring back a finished season, is only
  tested.
- **They cover the rules, and not the page.** Nothing proves what is drawn, when a stroke starts or
  ends, or that the page changes its season only by the proved moves, which are the methods of
  `Season`. The compiler does check that only progress.stet can change that season. It also checks
  that the page paints only during a stroke, and bribes only on leaving the dock, except when it
  replays a kept season.
- **They don't show that a search ends,** whether it's the Maestro's, or the search for a ship on
  which flattery is a risk.

These are **only tested:**

- That progress.stet never takes a season back, repaints a fixed feature or changes who sails after
  the dock, and replaces a season that's begun only from the gallery or on being overtaken. This is
  checked after every event of every page test, and one of those leaves the page on every screen of
  a season.
- That only one page plays. Three pages are pressed, opened and reloaded at random, and what's kept
  and what each shows are compared with a plain model after every step. Other tests try Back, a page
  that missed another's play on each kind of screen, and storage that's full or cleared.
- That every move is kept, and that a reload leads back to the same feature. Generated seasons are
  read back after every stroke and screen. The page is reloaded on each kind of screen, in the
  middle of a stroke, beside a second tab, and with storage that's damaged or full.
- That full storage changes nothing that's shown. A season is played beside one in a browser with
  room, and the sound is switched on every screen.
- That opening a link and pressing nothing leaves the kept season as it was. Four kinds of address
  are tried, with the season left on each kind of screen.
- Choosing at the dock, by pointer, finger and keyboard. After each event, tests check that whoever
  is chosen can be paid. That the studio shows exactly those who sail is read back after one bribe,
  by name and face.
- All that the page shows: the ruler, the apprentice, the doubts, the purse and the gallery. Every
  passenger's name and drawn face is read back before the first stroke in four whole seasons, and
  their marks in season 1, on a wide screen and a phone. Nothing covers a name on the ruler, in two
  whole seasons on three sizes of screen.
- That the studio fits and is legible, with no text under 10 pixels. test/fitting.mjs tries six
  phones at every feature of two seasons, and about 200 screens with each size of ship.
  test/docking.mjs tries those screens at the docks, and in one studio after a bribe, and
  test/returning.mjs at the welcome screens that offer to carry on or tell of another page.
  test/arriving.mjs tries them at a voyage and a wedding, with the longest words and a scrollbar.
- That holding and letting go make the right touches and move on once, even when they're early,
  interrupted or doubled. Two keys, the mouse, bare clicks and the modifiers are compared with a
  plain model, and each way of holding is tried with a second key or mouse button down. After each
  event, tests check that the brush moves only while it's held, and is held only while there's a
  feature to paint.
- That a key that was already down does nothing. Space, Enter and Tab are each held over onto every
  kind of screen.
- That leaving the page counts as letting go. Only test/leaving.mjs tries losing the focus and being
  hidden separately.
- That a season's number always gives the same commissions, and that its link opens them. Season 1
  is written out in site/src/links.tests, and 2,000 seasons are pinned there by hashes. A change to
  the deal, or to the names, would change what shared links and kept seasons open. The address never
  names a season other than the one being played, and a link that opens no season says so.
- That the best purse is kept, and counted only at the fifth wedding.
- That the ruler, the bars of doubts and any other marks show with forced colors. test/contrast.mjs
  compares their pixels with what's behind them, in Chromium's dark and light colors.

Tests play the sound, but nothing checks how it sounds. The page hasn't been tried with a screen
reader.

## The code

It's all in site/src, apart from the test scripts in test/.

| Part | Files |
|-|-|
| The rules | face, ship, portrait, commission, season |
| Dealing and judging | casting, maestro, reading, honors |
| State and input | progress, bookmark, shelf, history, game, keys, sound |
| Screens | app, welcome, dock, studio, arrival, gallery |
| Their parts | letter, passengers, gauge, apprentice, tally, harbor |
| Drawings and prose | figure, costume, painting, scenery, people, words |

The page uses Stet's look and icons. It leaves out widgets/shortcuts, which hears presses but not
releases, and extra/data_table. The doubts are a bar chart with nothing to sort or filter. For the
two rows of touches, data_table added 28 KB to a download of 72, and seven of its narrowest columns
are wider than a small phone.
