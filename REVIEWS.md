# Reviews

## 2027-01-09, of 7094ec3 (Back to best)

**No bug was found.** All of this was on the built page, in Chromium, with no real phone or screen reader.

### Tried

- 3,000 random moves in two tabs, with reloads, on the twelve season towers and three hand-made links, one of them with a tie. After each move, the switches, locks, flags, words, hints and scores, and whether Undo, Redo and Back to best could be pressed, matched a model written apart from the program.
- The keys after a button is disabled, a notice is dismissed, the help is closed or the screen changes, and with Caps Lock, Ctrl, Alt, the number pad and French and German layouts. In 300 quick presses of locked switches, no notice showed twice.
- Full storage and blocked storage (both warn, and play goes on), damaged games, 3,650 saved games (going back took 0.16 s), the browser's Back after another tab's best, and tabs left open from two older builds.
- 28 messages, 10 odd clues, 20 odd addresses and two far time zones. In a scratch test, every night from 2025 to 2044 had a tower.
- Nine window sizes from 320 by 568 to 1920 by 1080, with the largest tower and clue. No control was covered, but by a notice, and no word ran off the screen.

### For the owner to decide

Each was seen, and could be what you want. The ones that cost a player most come first. README.md already gives 2 to 6.

1. **Trying your own tower gives its message away on that device.** Make "will you marry me", press Try it yourself, solve it and close the tab. Whoever opens the link in that browser next sees WILL YOU MARRY ME at once. All lights on doesn't clear it, since Back to best brings it back, and the page has no way to forget a game. README.md says that the draft ends with its tab "so that the device's next user doesn't see" it.
2. **A best can be lost without warning.** On night 1, throw 2, wait, throw 4 for all 100 birds, and kill the browser a second later. It reopens with a best of 3. When a script made two tabs move in the same millisecond, on different towers, one move was lost in 15 tries out of 15. A person is unlikely to manage that.
3. **A lock stops Back to best,** where the ticket names no such exception. On night 3, press 3, 1, R, 2, L 2 and B. Nothing moves, and a notice says to unlock switch 2.
4. **A slow L throws the switch that it was meant to lock.** On night 2, press L, wait two seconds and press 2. Nothing shows that L is waiting, or has stopped. Undo takes the throw back.
5. **Larger text puts the tools below the fold.** At 360 by 640 with the browser's text at 20 pixels, night 11's Undo ends at 816. At the usual size, a nightly tower with a long heading (`/date/2027-09-22`) has its tools end at 649, which cuts their labels. Only the season was promised to fit.
6. **Hand-made and older links can mislead.** On `/tower?plan=aA1I2-I1A2z&clue=`, press L 1, H, U, 2 and L 1. Switch 1 is flagged as wrong while all 100 birds get through. The cut older link `/tower?plan=W4A5L3L5E2T1L6-A5N4T3T6H2E2M1` still opens, as ALL AT.
7. **A screen reader isn't told the word that a hint names.** On night 3, press H. "try WE" appears beside the top floor, but no live region changes. A hint that flags a lock is announced.
8. **README.md is wrong about a tab from before locks.** It says that such a tab's next move drops every game's locks, flags and steps. With a tab of 8708d3f left open while today's page saved a game, nothing was dropped. The old tab said "Your changes couldn't be saved on this device", and its own moves weren't kept.
