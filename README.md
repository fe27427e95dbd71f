# Lights Out for Migration

This is a word puzzle in a web page. Each window of a tower shows a letter, and each switch controls a scattering of windows on several floors. You throw switches until every floor's lit letters spell a word, and then a flock of 100 birds flies past. The darker the tower, the more get through, and the darkest answer reads as a message from the roof down.

- **Season** has twelve towers, of 4 to 12 switches.
- **Tonight** has a tower for each date, which is the same for everyone.
- **Make a tower** opens the workshop, which hides your own message in a tower and gives you a link to send.

## Running it

The page is written in Stet, whose pages are experimental.

    stet run --watch    # serves it at http://127.0.0.1:8080
    stet test --scripts # needs Chromium and Python 3.10
    stet prove
    stet release        # writes the site to site/dist

Serve site/dist at the top of a site, with index.html for every address that isn't a file.

## An example

Open http://127.0.0.1:8080/night/1, and press 2 and then 4.

| When | The floors read | Windows dark | The page says |
|-|-|-|-|
| At the start | VIOXLET ANQTHEM BYPAZSS | 0 | The flock is waiting |
| After 2 | VIOLET ANTHEM BYPASS | 3 | 30 of 100 birds got through |
| After 4 | LET THEM PASS | 10 | All 100 birds got through |

## How to play

Press a switch or a window to throw its circuit, or point at one to trace its cable. The padlock under a switch locks it, and the one beside a word locks its floor.

| Keys | What they do |
|-|-|
| 1 to 9, 0, - and = | They throw the switches. |
| L and then a switch's key | They lock or unlock that switch. |
| U | It unlocks all the switches. |
| R | It presses All lights on. |
| Z and Y, with or without Ctrl or ⌘ | They undo and redo. |
| B | It presses Back to best. |
| H | It gives a hint, which is free. |

## What is proved and what is only tested

The rules below are grouped by subject, and each group says how they're checked.

- **Proved** rules hold for every tower and every *setting*, which is one way for the switches to stand. They cover the answers, the scores and each *move*, which is anything that you do to a game.
- **Only tested** rules have been tried on examples. Whatever the page draws or says is only tested, and so are which move a button or a key makes, when a button can be pressed, and all traffic with the browser's storage and address.

The page tests play the whole season. They also compare one tower with a plain model, under each of its settings and through random moves in two tabs.

## The rules

### Towers, scores and birds

**These are proved.**

- Every window is on exactly one circuit. A tower has two to seven floors of the same width, which is at most nine windows. It has at most twelve switches, and each one reaches at least two floors. It's refused only if it breaks those rules, or if no setting solves it.
- Throwing an unlocked switch changes its own circuit and no other.
- A floor reads as its lit letters from left to right, and counts as a word just when that's in the list.
- A setting is an answer just when every floor spells a word, whether or not anyone planned it. The number of answers counts each one once.
- The score is the number of dark windows. Some answer has the darkest possible score, and none has a darker one. No move changes that score, or which settings are answers.
- The birds that get through are the score's share of the darkest possible, rounded down. So a darker answer always lets more through, and all 100 get through just when the answer is as dark as possible.
- Only a darker answer replaces your best, so no move lowers it, and of two that tie it's the one that you found first. It's always a real answer, which was either in your saved game or one that your switches have stood on.
- You're credited with the birds of your best answer, and with none for an unsolved tower. The season's total is the sum of those.

**These are only tested.**

- The birds that get through end up past the tower. The rest circle its roof, unhurt.
- The way on to the next tower stays once a tower has been solved, even if you then spoil the answer. A tower's afterword shows only while the switches stand on its darkest answer.

### Locks, Undo and Back to best

**These are proved.**

- Any switch can be locked, on or off, and locking or unlocking it changes no other lock. Locking a word puts an ordinary lock on just the switches that have a window on its floor, lit or dark. A floor that isn't a word can't be locked.
- No move throws a locked switch, not even Undo or Redo. All lights on turns on all the others, and keeps the locks.
- A *step* is a throw, All lights on, Back to best or one change of the locks, so long as it changes something. A hint isn't one.
- One Undo takes back a step, and the last 50 are kept. Undo and then Redo leaves the game just as it was, and a new step leaves nothing to redo.
- Back to best puts the switches on your best answer, however long ago you found it. It never changes your best, your locks or your hints.
- If you have no best, or a locked switch would have to move, Back to best moves nothing, since moving just the others could show you an answer that you haven't found. It finds just the locks that are in the way of your best, so it tells nothing of a darker answer.

**These are only tested.**

- Back to best can't be pressed before the tower has been solved, or while the switches stand on your best. With locks in the way it can be, and it names the switches to unlock.
- A word's padlock only locks. It's shut while all of its floor's switches are locked, however that came about.

### Hints

Hints lead to one darkest answer, even if another ties with it. A lock is *wrong* if its switch stands the other way in that answer.

**These are proved.**

- There's no hint while all 100 birds are getting through, and no move takes a hint back.
- A hint flags the lowest-numbered wrong lock that has no flag. From then on, that switch has its flag just when it's locked the wrong way.
- With no lock to flag, a hint names a floor's word in that answer. It takes the highest floor that hasn't had one named and doesn't already spell that word.
- Whenever each floor that has had a word named spells it, either every bird gets through or there's another hint to take.

**These are only tested.**

- Nothing but a hint tells whether a lock is right. So once the words have run out, Hint can still be pressed while there's a lock on any switch that has never been flagged. If it finds nothing, it says so.
- A flag takes the place of the padlock on its switch and its windows.
- A screen reader is told a named word once, in the tab that asked, with its floor counted from the street up, as in "Floor 5: try WE."

### Saved games

A tower's *plan* is its letters and wiring, written as text. The browser keeps each tower's game under its plan, with its switches, best, locks, hints and steps.

**These are proved,** of games once they've been read from the browser.

- A move changes its tower's saved game just as these rules say, and touches no other tower's. The page writes to storage only to make a move, to start a trial or to keep the workshop's draft.
- No two towers have the same plan. No two share a saved game either, except that nights 8 and 11 each share theirs with their own first wiring.

**These are only tested.**

- Games outlast a reload, and all of a browser's tabs share them, so a lock holds in every tab.
- A saved game that can't be read starts afresh, and the others are kept. Saved steps that couldn't have been taken are dropped, and the rest of their game is kept.

### Words and barred words

The list has 19,769 everyday words of up to eight letters, mostly in American spelling, and no names of people and places. It leaves out doubtful or crude forms, so some real words are missing.

**The list is final,** because links and dates don't say which list they use. A change could beat a link's message or take away its answer. A change to the list or to the maker would also rewire some nightly towers, which strands their saved games.

A floor *shows* a word if that's anywhere in its reading, as one unbroken run. No season, nightly or workshop tower shows a barred word, under any setting. The one exception is a workshop floor whose own word has a barred word's letters in order, like COUNT or RACCOON. It may show that barred word, and no other.

Only the fourteen obscenities and 27 slurs in [site/src/barred.stet](site/src/barred.stet) are barred. A floor can still show any other rude word, and nothing looks down a column or across floors.

**These are checked on every call.** The *maker* wires the nightly and workshop towers. It guesses until a wiring passes these checks, and it's proved to return no other.

- The darkest answer spells the message, no other answer ties with it, and the tower doesn't start out solved.
- The tower keeps the rule on barred words.

**These are only tested.**

- A and I are words, and a floor that's wholly dark isn't. You can search the list from the help.
- The list, the season's wiring and answers, and the towers of every night of 2027 don't change.
- The season keeps the rule on barred words, and the maker finds the right exceptions for a workshop floor. No message is refused for a barred word, and links that people open aren't checked.
- The maker finds a wiring, which is tried on generated messages and on every night of 2027.

### Dates

**This is only tested.** Any date's tower can be played from its address, such as `/date/2027-01-09`, even one that's still to come. The first is 0001-01-01, which offers no night before, and the year 0000 is refused like any bad date.

### The workshop and its trials

**These are only tested.**

- A message loses its spaces, dashes, brackets, quotation marks and . , ! ? ; : …. A number, any other symbol or an apostrophe inside a word gets it refused.
- The workshop names each refused word once, with the first reason that fits it: it has something other than the letters A to Z, it has over eight letters, or it isn't in the list. It gives no other reason, so only the help speaks of names.
- The *draft* is the workshop's message, clue and tower. Each tab has its own, which outlasts a reload and leaves the games alone. It ends with its tab, so that the device's next user doesn't see it, and a tower is lost then unless its link was copied.
- A clue goes out only with the words that it was given for, so wiring different words empties it. Wiring the same words again keeps it, whatever their capitals and punctuation, and so does a refusal.
- Try it yourself starts a *trial*. It plays like a new game and outlasts a reload, but it belongs to its tab and lasts no longer than the draft can. Trying the same tower again carries on with it.
- A trial neither reads nor changes the link's saved game, or any other that the browser keeps.
- A trial's address is the link with `&trial=` and a number that only its own tab accepts. In another tab that address opens the link's ordinary saved game, and the link itself does so in any tab.

### Links

A link has its plan between an `a` and a `z`, as in `/tower?plan=aP1L2A1X4N1T3-Q4B1R2A1N1D3z&clue=`. The older form has a bare plan.

**This is proved.** A whole plan, in either form, gives back the tower that it was made from. One in today's form is refused if it's been cut short at any character.

**These are only tested.**

- The form of a link doesn't change, and a tower has one saved game by either form.
- A link that's cut before the `z` is refused like any bad address, unless just the site's name is left, which is the front page and leads to the season. Cut after the `z`, it opens the whole tower with what's left of the clue, which may end in a stray mark such as `%2`. The tests cut two links at every character.
- Only a clue's first 100 characters are shown, counted as Unicode's code points. The workshop's field takes no more than that.

### The screen

**These are only tested.**

- Up to three different notices can show together. One that's repeated takes the place of its earlier copy, and a screen reader is told each time.
- At 360 by 640, each season tower's floors, switches, padlocks and Undo show without scrolling. All six tools share Undo's row there, and where they don't fit, Back to best drops below the others.
- Dark windows look dark, lit ones look lit, and their letters can be read, in a high-contrast theme too. test/lights.py checks that in pictures of the first tower.
- With reduced motion, the birds stand still, clear of any words.

## Older saves and links

The first three of these are tested, and the rest aren't.

- A game from before there were locks, flags and steps opens as it was, and can go back to its best.
- Nights 8 and 11 each had one window moved to another switch, so that they show no barred word. They have the answers that they had, and their games are still saved under their first plans.
- If an older draft has a tower that can show a barred word, the workshop keeps its message and clue, and offers no link until it's wired again.
- A date was rewired only if its first wiring could show a barred word. It keeps its name, clue and message, and its game starts afresh.
- A tab that still runs the page from before locks can't save over newer games. It says so, and its own moves aren't kept.
- A tower that was tried before there were trials has an ordinary saved game, which nothing tells from a friend's. Wiring its message again gives a link that starts afresh.
- Nothing can tell that a link with a bare plan was cut, so it may open as another tower.
- A link that was made before the list had its eight-letter -ED and -ING forms may have gained an answer.

## Known limits

- The page has been tried only in Chromium, and with no real screen reader. The colors of anything but the windows, and the course of the birds' flight, were only checked by hand.
- Chromium's forced dark mode, on a system with a light theme, makes lit windows look dark.
- At 360 by 640, a nightly tower's tools can fall below the fold. The season's tallest towers have about 13 pixels to spare, so larger text or a wider font can push theirs below it too.
- After L, a switch's key has to come within about a second and a half, or it throws the switch.
- A browser that's killed loses its last few seconds of moves, and may lose up to a minute. If two tabs save within a few milliseconds, one move is lost, even on a different tower. Either can cost a new best.
- A game with 50 steps takes about 1 KB, so a browser has room for some 4,000 of them. If the text that holds them all is cut short, they all start afresh.
- Someone who edits their own storage can give themselves any real answer as a best.
- A browser that restores a tab brings back its draft and its trials.
- A trial that's reloaded after the page has said that it couldn't be saved opens the link's ordinary saved game.

## The code

It's all in site/src. The files in the first two rows have no vars or views.

| Job | Files |
|-|-|
| The rules | words, barred, setting, tower, puzzle, flock, locks, history, game, saves |
| Writing and making towers | plan, link, weave, maker, message, night, season, rewired, nightly |
| The browser's storage and clipboard, with the rules of drafts and trials | progress, draft, trial, copying |
| Screens | app, layout, city, tonight, workshop, shared_tower, play, help |
| Their parts | stage, facade, cable, switchboard, padlock, report, remark, notice, birds, scenery |

Each .tests file is named for its subject, and helpers.tests has what they share. The spec functions and the tests' plain models look like copies of the code that they check, and have to stay apart from it.

The page uses Stet's look, icons, dialog, shortcuts and toasts. It leaves out these parts.

- **Tabs** aren't used because each screen has an address, so they're links.
- **Toasts** aren't used for a result, because that has to stay for as long as the switches do, or for Copied, which is said on its button.
- **extra/undo** keeps its steps private, and these have to be saved with the game, shared between tabs and checked when they're read.
- **Tooltips** would cover the cable that's traced when you point at a control.
- **The shortcuts' help sheet** would give twelve rows to what one sentence says.
- **extra/data_table** isn't needed, since the tower and the season are pictures, with nothing to sort or filter.
