# Reviews

## 2027-01-09, at 28d8cd5

Two bugs were found, and both lose kept work to an older tab. With only one copy of the page open,
none was found.

### What was tried

All of it was in Chromium, on the built site. No real phone or screen reader was used.

- Seasons 1 to 60, each carried on at every dock, studio and wedding, with random touches and
  bribes, and about 100 exact ties. Marks, passions, who can be paid, doubts, spouses, fees, purses
  and the Maestro's figures all matched a separate model. Those docks and studios fit six phones.
- 20 odd links, 10 kinds of damaged kept season, and storage that's blocked or that fills up.
- Reloading with a key or a finger down, a held Enter, and a double tap on "Carry on".
- Two tabs, the Back button, and playing the same season twice.

### Bugs

Each begins in a browser that has kept nothing.

**1. An old tab erases or replaces a later attempt at the same season.**

1. In tab A, open `?season=1`, and tap through every feature as far as the fifth wedding. Leave it.
2. In tab B, open the same link, carry on, and hang the gallery. That season is now over.
3. Reload B, and take up the brush for a second attempt. Give each feature 25 touches, and go on to
   the second dock, with 175 crowns. Close B.
4. In A, press "Hang the gallery". Then open the game again.

- Right: "Commission 2 of 5, with 175 crowns." and "Carry on". The ticket keeps a season from "Take
  up the brush" until its own gallery. README.md says that the season begun last is the one that's
  kept, and that a forgotten tab can't overwrite newer work.
- Seen: "Take up the brush". The second attempt is gone, with no warning.

If A is left at the fourth wedding instead, its "Take the next commission" puts the finished attempt
in place of the new one, whose moves then aren't kept. B was at commission 3 with 520 crowns, and
after a reload it said "Commission 5 of 5, with 100 crowns."

**2. A tab that only draws level overwrites the kept bribe, portrait and purse.**

1. In tab A, open `?season=1`, give each feature 25 touches, and go on to the second dock.
2. In tab B, open the game, carry on, and pay the cook. The purse is 95.
3. In A, press "Let them all sail", and close it. Reload B.

- Right: "Commission 2 of 5, with 95 crowns.", and the cook stays ashore. The ticket says that a
  reload gives the same passengers and purse, and README.md that a bribe never comes back. Its limit
  on overtaken tabs doesn't apply, since A never got further than B.
- Seen: "Commission 2 of 5, with 175 crowns.", and the cook is aboard.

One tab is enough: go to the game's address in step 2, and press Back in step 3. A wedding is
rewritten in the same way. Paint 10 and 20 in A, finish with 0, 0, 50, 50 in B, and see the cook
wed. Then finish with 30, 0, 0, 0 in A, as far as the wedding. A reload of B has 85 crowns, not 0.

### For the owner to decide

These look deliberate, or aren't ruled out, but each can cost or mislead a player.

- **Should a page say when its season is no longer being kept?** README.md lists this limit for
  tabs, but Back reaches it too. Begin season 1, go to the link to season 14 and take up the brush,
  then press Back. Season 1 plays on as usual, and a reload loses all of it.
- **Should it say so when storage fills up during a season?** It's silent, and a reload then offers
  the last move that fitted. After the first wedding, that was "Commission 1 of 5, with 0 crowns."
- **Should an old gallery warn before it replaces a season?** Its "Paint a new season" drops one
  that's unfinished in another tab, without the welcome screen's "This replaces your unfinished
  season."
- **Should a finished season come back?** After its gallery, one move in a tab that was left at its
  first commission makes the welcome screen offer to carry on from there.
