# Reviews

## 2027-01-09, at 28d8cd5

Two bugs were found, and both lose kept work to an older tab. With only one copy of the page open,
none was found.

### What was tried

All of it was in Chromium, on the built site. No real phone or screen reader was used.

- Seasons 1 to 60, each carried on at every dock, studio and wedding, with random touches and
  bribes, and about 100 exact ties. Marks, passions, who can be paid, doubts, spouses, fees, purses
  and the Maestro's figures all matched a separate model. Those docks and studios fit six phones.
- 20 odd links, 10 kinds of damaged kept season, and storage that's blocked or that fills up.
- Reloading with a key or a finger down, a held Enter, and a double tap on "Carry on".
- Two tabs, the Back button, and playing the same season twice.

### Bugs

Each begins in a browser that has kept nothing.

**1. An old tab erases or replaces a later attempt at the same season.**

1. In tab A, open `?season=1`, and tap through every feature as far as the fifth wedding. Leave it.
2. In tab B, open the same link, carry on, and hang the gallery. That season is now over.
3. Reload B, and take up the brush for a second attempt. Give each feature 25 touches, and go on to
   the second dock, with 175 crowns. Close B.
4. In A, press "Hang the gallery". Then open the game again.

- Right: "Commission 2 of 5, with 175 crowns." and "Carry on". The ticket keeps a season from "Take
  up the brush" until its own gallery. README.md says that the season begun last is the one that's
  kept, and that a forgotten tab can't overwrite newer work.
- Seen: "Take up the brush". The second attempt is gone, with no warning.

If A is left at the fourth wedding instead, its "Take the next commission" puts the finished attempt
in place of the new one, whose moves then aren't kept. B was at commission 3 with 520 crowns, and
after a reload it said "Commission 5 of 5, with 100 crowns."

**2. A tab that only draws level overwrites the kept bribe, portrait and purse.**

1. In tab A, open `?season=1`, give each feature 25 touches, and go on to the second dock.
2. In tab B, open the game, carry on, and pay the cook. The purse is 95.
3. In A, press "Let them all sail", and close it. Reload B.

- Right: "Commission 2 of 5, with 95 crowns.", and the cook stays ashore. The ticket says that a
  reload gives the same passengers and purse, and README.md that a bribe never comes back. Its limit
  on overtaken tabs doesn't apply, since A never got further than B.
- Seen: "Commission 2 of 5, with 175 crowns.", and the cook is aboard.

One tab is enough: go to the game's address in step 2, and press Back in step 3. A wedding is
rewritten in the same way. Paint 10 and 20 in A, finish with 0, 0, 50, 50 in B, and see the cook
wed. Then finish with 30, 0, 0, 0 in A, as far as the wedding. A reload of B has 85 crowns, not 0.

### For the owner to decide

These look deliberate, or aren't ruled out, but each can cost or mislead a player.

- **Should a page say when its season is no longer being kept?** README.md lists this limit for
  tabs, but Back reaches it too. Begin season 1, go to the link to season 14 and take up the brush,
  then press Back. Season 1 plays on as usual, and a reload loses all of it.
- **Should it say so when storage fills up during a season?** It's silent, and a reload then offers
  the last move that fitted. After the first wedding, that was "Commission 1 of 5, with 0 crowns."
- **Should an old gallery warn before it replaces a season?** Its "Paint a new season" drops one
  that's unfinished in another tab, without the welcome screen's "This replaces your unfinished
  season."
- **Should a finished season come back?** After its gallery, one move in a tab that was left at its
  first commission makes the welcome screen offer to carry on from there.

## 2027-01-09, again, at 0cba9f2

Two small bugs were found, and neither costs a crown or any kept work. The code hasn't changed since
the review above, so its two bugs still stand, and matter more than these.

### What was tried

This looked where that review didn't, in Chromium on the built site. No real phone or screen reader
was used.

- The gap on whether searches end, in a native build of the rules. All 999,999 seasons were dealt,
  and the Maestro finished all five portraits in each of the 51,900 that he was given.
- Five studios and a dock in 500 sizes of window with a scrollbar, with the tallest stack of names
  and after a bribe. Voyages, weddings and galleries at 320 by 550, 660 by 360 and 1280 by 720.
- A pen, a finger just off the button, a second finger on the page, and a processor 20 times slower.
  In mid-stroke: Tab, a click on the wall, and turning the phone. Keys held from screen to screen.
- About 1,900 random presses by key, mouse and finger in seasons with a single tab. The brush never
  stuck, and each of 122 reloads came back to the same words and drawings.
- Back to an old welcome screen, a damaged best purse, a wider typeface and high-contrast colors.

### Bugs

**1. Space that's held as the ship comes in dismisses the wedding.**

1. Open `?season=1`, tap through all six features, and send the portrait.
2. At "Queen Hildegund peers at the neck…", press Space on "Skip to the wedding", which has the
   focus. Hold it for a second and a half, so that the key repeats, and let go.

- Right: the wedding stays. README.md says that a key that was already down on the last screen does
  nothing, and this one was pressed to reach the wedding.
- Seen: letting go presses "Take the next commission", and the second dock opens. The verdict, the
  doubts and the Maestro's touches were up for under a second, and there's no way back to them.
  Holding Space for the whole voyage does the same. A held Enter rightly stops at the wedding.

**2. With a scrollbar, the apprentice's warning is cut off in a window from 897 to 911 wide.**

In a desktop window of 900 by 700, open `?season=1`, bribe nobody, and give every feature of the
first three portraits 25 touches. In the fourth, paint 50, 0, 50.

- Right: all of "Master, that’s the chaplain! Is there a ▽ left to save us?" is in sight, as
  README.md promises from 660 by 360. The typeface was Liberation Serif, so its limit doesn't apply.
- Seen: the last line, "save us?", runs 10 pixels off the bottom, at each height tried from 650 to
  750. It fits at 896 and 912 wide.

### For the owner to decide

- **Should a browser that keeps nothing say so over the button?** README.md says that the game "says
  nothing of it". But switching the sound, or the fifth wedding, brings up "Your changes couldn't be
  saved on this device." At 320 by 550 that covers the brush's button, even in the next season, until
  it's dismissed.
- **Should the ruler show in high-contrast mode?** With forced colors, its scale, its pins and the
  stroke all vanish, and only the names are left. So do the bars of doubts at a wedding.
- **Is the limit on wider typefaces acceptable?** It's more than the lost line that README.md gives.
  With only DejaVu Serif, which is very wide, the fourth ship's "chaplain" is cut to "chaplai" at 375
  by 667, and the button runs 9 pixels off the bottom at 412 by 732.
- **Should a phone that's sideways show the couple?** At 660 by 360 a wedding scrolls to its verdict,
  so the picture of who was wed is wholly off the top of the screen.
- **Should one crown be singular?** Give only the first eyes 56 touches, pay the cook, and reload.
  The welcome says "Commission 2 of 5, with 1 crowns."
