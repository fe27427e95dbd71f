# Reviews

## 2027-01-09, of 7094ec3 (Back to best)

**No bug was found.** All of this was on the built page, in Chromium, with no real phone or screen reader.

### Tried

- 3,000 random moves in two tabs, with reloads, on the twelve season towers and three hand-made links, one of them with a tie. After each move, the switches, locks, flags, words, hints and scores, and whether Undo, Redo and Back to best could be pressed, matched a model written apart from the program.
- The keys after a button is disabled, a notice is dismissed, the help is closed or the screen changes, and with Caps Lock, Ctrl, Alt, the number pad and French and German layouts. In 300 quick presses of locked switches, no notice showed twice.
- Full storage and blocked storage (both warn, and play goes on), damaged games, 3,650 saved games (going back took 0.16 s), the browser's Back after another tab's best, and tabs left open from two older builds.
- 28 messages, 10 odd clues, 20 odd addresses and two far time zones. In a scratch test, every night from 2025 to 2044 had a tower.
- Nine window sizes from 320 by 568 to 1920 by 1080, with the largest tower and clue. No control was covered, but by a notice, and no word ran off the screen.

### For the owner to decide

Each was seen, and could be what you want. The ones that cost a player most come first. README.md already gives 2 to 6.

1. **Trying your own tower gives its message away on that device.** Make "will you marry me", press Try it yourself, solve it and close the tab. Whoever opens the link in that browser next sees WILL YOU MARRY ME at once. All lights on doesn't clear it, since Back to best brings it back, and the page has no way to forget a game. README.md says that the draft ends with its tab "so that the device's next user doesn't see" it.
2. **A best can be lost without warning.** On night 1, throw 2, wait, throw 4 for all 100 birds, and kill the browser a second later. It reopens with a best of 3. When a script made two tabs move in the same millisecond, on different towers, one move was lost in 15 tries out of 15. A person is unlikely to manage that.
3. **A lock stops Back to best,** where the ticket names no such exception. On night 3, press 3, 1, R, 2, L 2 and B. Nothing moves, and a notice says to unlock switch 2.
4. **A slow L throws the switch that it was meant to lock.** On night 2, press L, wait two seconds and press 2. Nothing shows that L is waiting, or has stopped. Undo takes the throw back.
5. **Larger text puts the tools below the fold.** At 360 by 640 with the browser's text at 20 pixels, night 11's Undo ends at 816. At the usual size, a nightly tower with a long heading (`/date/2027-09-22`) has its tools end at 649, which cuts their labels. Only the season was promised to fit.
6. **Hand-made and older links can mislead.** On `/tower?plan=aA1I2-I1A2z&clue=`, press L 1, H, U, 2 and L 1. Switch 1 is flagged as wrong while all 100 birds get through. The cut older link `/tower?plan=W4A5L3L5E2T1L6-A5N4T3T6H2E2M1` still opens, as ALL AT.
7. **A screen reader isn't told the word that a hint names.** On night 3, press H. "try WE" appears beside the top floor, but no live region changes. A hint that flags a lock is announced.
8. **README.md is wrong about a tab from before locks.** It says that such a tab's next move drops every game's locks, flags and steps. With a tab of 8708d3f left open while today's page saved a game, nothing was dropped. The old tab said "Your changes couldn't be saved on this device", and its own moves weren't kept.

## 2027-01-09, of f06f570 (a second look)

**No bug was found.** This looked where the review above didn't, and its eight points are still open. All of it was on the built page, in Chromium, with no real phone or screen reader.

### Tried

- Every answer of every season tower, in one sitting, up to 1,200 birds. The words and the birds matched a solver written apart from the program.
- Every night of 2027 to 2029 in one tab, against that solver. Each has one darkest answer, which fits its clue and the score shown. The browser's towers for 2027 are the ones that the tests pin, and memory stayed level.
- 190 messages in the workshop, with one-letter, eight-letter and repeated words among them. One was refused (point 2), and the solver found each of the others as its tower's one darkest answer. Also typing in the middle of the field, an input method, a paste of 100,000 words, the real clipboard and eight more clues.
- Moving between screens, Back and Forward, going offline, a script that fails to load, a frozen tab that wakes after another's moves, site data cleared during play, and a processor six times slower (each screen tried opened within a second).
- Tab, Space and Enter alone, a held Enter, keys while the help is open, and L followed by other keys.
- Touch on every window of nights 11 and 12 and of two very narrow towers, at three sizes, and quick repeated taps. One tap was missed, straight after the script had scrolled the page, and wasn't after a pause.
- Six browser languages, two of them right to left, and dates that a time zone or a calendar skipped.

### For the owner to decide

Each was seen, and could be what you want. The ones that most players would meet come first.

1. **Night 11 can spell an obscenity, one throw from its darkest answer.** Throw 1, 8 and 9, and the top floor reads CUNT, in its windows and beside them. It does so too if you throw 9 on COUNT THEM AS THEY CROSS THE MOON. It gets no tick. Some nightly towers open with one inside a floor, such as WHOREVER on `/date/2027-03-30` and NYLCOONS on `/date/2028-04-26`. Rewiring a tower would strand its saved games.
2. **The list has no eight-letter word that ends in -ED, and just 14 in -ING,** though it has over 1,000 of each with seven letters. "Thinking of you", "You promised me" and "We finished it" are all refused. SLEEPING, WATCHING, HAPPENED and MIGRATED are missing too. README.md says that the list is final and lacks some real words, but the help promises "everyday words of up to eight letters".
3. **A new message keeps the last one's clue.** Make a tower with the clue "Our secret, Sam", and then wire "see you at work" for someone else. Its link carries "Our secret, Sam". The clue's field shows it, but was hidden while the new message was typed.
4. **A draft can outlast the browser.** With Chromium set to reopen its tabs, wire "will you marry me", quit and start it again. The workshop shows the message and its link. README.md says that a draft lasts as long as its tab, "so that the device's next user doesn't see" it.
5. **Chromium's forced dark mode makes lit windows look dark.** With `--enable-features=WebContentsForceDark` on a system with a light theme, night 1's lit windows are dark brown. With the same mode emulated, a solved floor's letters are cream on pale green, and hard to read. With a dark theme emulated as well, the windows look right.
6. **Saves that are cut short lose every game, with no notice.** Solve nights 1 and 2, and take the last 20 characters off `games` in local storage. The season shows 0 birds, though night 1's game is whole and README.md says that "the others are kept". The old text stays under `games.unread`, which the page offers no way to restore. I could only cause this by hand.
