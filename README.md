# Lights Out for Migration

A word puzzle in a web page. Each window of a tower shows a letter, and each switch controls a scattering of windows on several floors. Throw switches until every floor's lit letters spell a word, and a flock of 100 birds flies past. The darker the tower, the more get through, and the darkest answer reads as a message from the roof down.

- **Season** has twelve towers, of 4 to 12 switches.
- **Tonight** has a tower for each date, which is the same for everyone.
- **Make a tower** hides your own message in one, and gives you a link to send.

Press a switch or a window to throw its circuit, or point at one to trace its cable. The keys 1 to 9, 0, - and = throw the switches too, H gives a hint, and R puts all the lights on.

The padlock under a switch locks it, and the one beside a word locks its floor. L and then a switch's key locks or unlocks it, and U unlocks all. Z undoes and Y redoes, with or without Ctrl or ⌘. B goes back to your best answer. Your games are kept in the browser.

    stet run --watch    # serves it at http://127.0.0.1:8080
    stet test --scripts
    stet prove
    stet release        # writes the site to site/dist

Serve it at the top of a site, with index.html for every address that isn't a file. It's written in Stet, whose pages are experimental, and it has been tried only in Chromium.

## Locks and steps

- Any switch can be locked, on or off. A locked switch never moves, whatever is pressed, in whichever tab, so All lights on turns on only the others.
- Locking a floor that has a tick puts an ordinary lock on every switch with a window there, lit or dark.
- A step is a throw, All lights on, Back to best or one change of the locks. A press that changes nothing isn't one, and nor is a hint. The last 50 can be undone, and a new one drops whatever could have been redone.
- Undo and then Redo leaves the game just as it was. Neither takes back a hint or a best.
- A lock is wrong if its switch stands the other way in the darkest answer that the hints lead to. Hint flags the lowest-numbered wrong lock that has no flag yet, and names a word only if there's none. From then on, the flag shows whenever that switch is locked the wrong way. Nothing but a hint tells whether a lock is right.
- Locks, flags and steps are part of a tower's saved game. A game from before there were any opens as it was.

## Back to best

- It puts the switches on your best answer for that tower, in one step, however long ago you found it. Of two answers that are equally dark, your best is the one that you found first.
- It can't be pressed before the tower has been solved, or while the switches stand on that answer.
- It never changes your best or your locks, and never shows you an answer that you haven't found. One Undo puts back every switch that it moved.
- **If it would have to move a locked switch, it moves nothing,** and names the switches to unlock. Its button stays pressable, so that it can say so. A locked switch never moves, and moving just the others could land on an answer that you haven't found. It goes by your best alone, so it tells nothing of a darker answer.

## Trials

- Try it yourself starts a trial. It plays like any game and outlasts a reload, but it belongs to its tab and lasts no longer than the draft can. Trying the same tower again carries on with it.
- A trial neither reads nor changes the link's saved game, or any other that the browser keeps.
- A trial's address is the link with `&trial=` and a number that only its own tab accepts. In another tab that address opens the link's ordinary saved game, and the link itself does so in any tab. So does a trial that's reloaded after the page has said that it couldn't be saved.
- A tower that was tried before there were trials has an ordinary saved game, which nothing tells from a friend's. Wiring its message again gives a link that starts afresh.

## Barred words

- A floor *shows* a word if it's anywhere in the floor's reading, as one unbroken run. No season, nightly or workshop tower shows a barred word, under any setting.
- **Only these words are barred:** the fourteen obscenities and 27 slurs in [site/src/barred.stet](site/src/barred.stet). A floor can still show any other rude word, and nothing looks down a column or across floors.
- The one exception is a workshop floor whose own word has a barred word's letters in order, like COUNT or RACCOON. It may show that barred word, and no other. No message is refused for this, and links that people open aren't checked.
- Nights 8 and 11 each have one window on another switch than at first, and the same answers. Their games are still saved under their first plans.
- A night is rewired only if its first wiring could show a barred word, as 33 of 2027's could. It keeps its name, clue and message, and its game starts afresh.
- If a draft from an older page has a tower that breaks the rule, the workshop keeps its message and clue, and offers no link until it's wired again.

## The rules that it keeps

### Proved, for every tower and every setting

A *setting* is one way for the switches to stand. A *move* is anything that you do to a game: a step, a hint, Undo or Redo.

**Towers and answers**

- Every window is on exactly one circuit. A tower has two to seven floors of the same width, which is at most nine windows. It has at most twelve switches, and each one reaches at least two floors.
- A tower is refused only if it breaks those rules, or if no setting solves it.
- Throwing an unlocked switch changes its own circuit and no other.
- A floor reads as its lit letters from left to right, and counts as a word just when that's in the list.
- A setting is an answer just when every floor spells a word, whether or not anyone planned it. The number of answers counts each one once.

**Scores and birds**

- The score is the number of dark windows in the whole tower. Some answer has the darkest possible score, and none has a darker one.
- The birds that get through are the score's share of the darkest possible, rounded down. So a darker answer always lets more through, and all 100 get through just when the answer is as dark as possible.
- Only a darker answer replaces your best, so no move lowers it. Your best is always a real answer, which was either in your saved game or one that your switches have stood on.
- You're credited with the birds of your best answer, and with none for an unsolved tower. The season's total is the sum of those.
- No move changes which settings are answers, or the darkest possible score.

**Locks and steps**

- No move throws a locked switch, not even Undo or Redo. All lights on turns on every unlocked switch, and keeps the locks.
- Locking or unlocking a switch changes no other lock. Locking a word locks just the switches on its floor, and a floor that isn't a word can't be locked.
- Back to best puts the switches on your best answer. It moves nothing if you have no best, or if a locked switch would have to move, and then it finds just the locks that are in the way. It never changes your best, your locks or your hints.
- A throw, All lights on, Back to best or a change of the locks is a step just when it changes something. One Undo takes it back, a new step leaves nothing to redo, and the last 50 are kept.
- Undoing a step and then redoing it leaves the game just as it was.

**Hints**

- There's no hint while all 100 birds are getting through, and no move takes a hint back.
- A hint flags the lowest-numbered wrong lock that has no flag. A switch has its flag just when a hint has flagged it and it's locked the wrong way.
- With no lock to flag, a hint names a floor's word in the darkest answer. It takes the highest floor that hasn't had a hint and doesn't already spell that word.
- Whenever each hinted floor spells its word, either every bird gets through or there's another hint to take.

**Saved games and links**

- A move changes its tower's saved game just as these rules say, and touches no other tower's. The page writes to storage only to make a move, to start a trial or to keep the workshop's draft.
- A tower's *plan* is its letters and wiring, written as text. No two towers have the same plan. No two share a saved game either, except that nights 8 and 11 each share theirs with their own first wiring.
- The plan in a link from the workshop gives back the tower that it was made from, and is refused if it's been cut short at any character. A whole plan in the older form gives back its tower too.

### Where the proofs stop

- **The screen.** What the page draws, what its notices say, which move a button or a key makes and when a button can be pressed are only tested.
- **Words.** What's in the list is only tested, and so is the help's search of it.
- **Saving.** The proofs are about games once they've been read from the browser. Writing them there, reading them back and keeping two tabs in step are only tested, and a killed browser or two tabs saving at once can still lose a move, even a new best. Someone who edits their own storage can give themselves any real answer as a best.
- **Links.** Putting a plan in an address, and getting it out again, is only tested. The tests cut two links at every character, and check that a tower has one saved game by either form of link.

### Checked on every call

A made tower's darkest answer spells its message, no other answer ties with it, and the tower doesn't start out solved. No setting of a nightly or workshop tower shows a barred word, but for the one exception. The maker guesses wirings until one passes those checks, and it's proved to return no other. Finding which barred words a workshop floor's own word excuses is only tested.

### Only tested

- That the word list, the season's wiring and answers, the towers of every night of 2027 and the form of a link don't change.
- That no setting of a season tower shows a barred word, and that nights 8 and 11 have the answers and the saved games that they had.
- That the maker finds a wiring, which is tried on generated messages and on every night of 2027, how it splits a message into words, and the reasons that it gives for refusing them.
- That games outlast a reload, a second tab and a damaged game beside them, that two tabs share their locks, flags, steps and best, and that a game from before locks opens as it was and can go back to its best.
- That at 360 by 640, each season tower's floors, switches, padlocks and Undo show without scrolling. The tallest have about 13 pixels to spare, so larger text or a wider font can undo that. All six tools share Undo's row there, and where they don't fit, Back to best drops below the others.
- That a repeated notice shows once, and is added anew to the live region that a screen reader follows, and that a hint's word is put in one. No real screen reader has been tried.
- That the workshop's draft outlasts a reload, that keeping it leaves the games alone, and that a clue goes out only with the words that it was given for.
- That a trial plays like a new game, stays in its tab and leaves the browser's games alone.
- What the page says, and tells a screen reader. Page tests play the whole season, and compare one tower with a plain model under each of its settings and through random moves, locks, steps and returns to the best in two tabs.
- That dark windows look dark, lit ones look lit, and their letters can be read, in a high-contrast theme too. test/lights.py checks that in pictures of the first tower, so it needs `--scripts`, Python 3.10 and Chromium.
- That the birds which get through end up past the tower, and that the rest stay by its roof. With reduced motion they stand still, clear of any words.

The other colors, and the course of the birds' flight, were only checked by hand.

## Where the brief was silent

- The score is the number of dark windows. A floor that's wholly dark isn't a word, but A and I are.
- The birds that don't get through circle the roof, and none is hurt.
- A hint names one floor's word in the darkest answer. Hints are free. A screen reader is told the word once, in the tab that asked, with its floor counted from the street up, as in "Floor 5: try WE."
- Once the words have run out, Hint can still be pressed while there's a lock on any switch that has never been flagged, since a button that woke only for a wrong lock would give it away. If it finds nothing, it says so.
- A flag takes the place of the padlock on its switch and its windows. It goes by the answer that the hints lead to, so it still shows on another answer that ties with that one.
- A word's padlock only locks. It's shut while all of its floor's switches are locked, however that came about.
- A notice that's repeated takes the place of its earlier copy, so it shows once, and a screen reader is told each time. Up to three different notices can show together.
- After L, a switch's key has to come within about a second and a half, or it throws the switch.
- The list is final. It has 19,769 everyday words of up to eight letters, mostly in American spelling, and no names of people and places. It was written for this game, and regular endings were added with a spelling checker's help, leaving out forms that were doubtful or crude, so some real words are missing. You can search it from the help.
- Links and dates don't say which list they use. A change to the list could beat a link's message or take away its answer, and a change to the list or the maker would rewire some nightly towers, which strands their saved games. So tests pin the list and the towers, and fail on any such change. A link that was made before the list had its eight-letter -ED and -ING forms may have gained an answer.
- The way on to the next tower stays once a tower has been solved, even if you then spoil the answer. A tower's afterword shows only while the switches stand on its darkest answer.
- A saved game that can't be read starts afresh, and the others are kept, unless the text that holds them all has been cut short. Saved steps that couldn't have been taken are dropped, and the rest of their game is kept.
- A game with 50 steps takes about 1 KB, so a browser has room for some 4,000 of them. A tab that still runs the page from before locks can't save over them. It says so, and its own moves aren't kept.
- A browser that's killed loses its last few seconds of moves, and may lose up to a minute. If two tabs save within a few milliseconds, one move is lost, even on a different tower. Either can cost a new best.
- The workshop's message, clue and tower last as long as their tab does, so that the device's next user doesn't see them. A browser that restores a tab brings them back, with its trials. Each tab has its own, and a tower is lost if its tab is closed before the link is copied.
- Wiring different words empties the clue. Wiring the same words again keeps it, whatever their capitals and punctuation, and so does a refusal.
- A link from the workshop has its plan between an `a` and a `z`, as in `/tower?plan=aP1L2A1X4N1T3-Q4B1R2A1N1D3z&clue=`. Cut before the `z`, it's refused like any bad address. Cut after it, it opens the whole tower with what's left of the clue, which may end in a stray mark such as `%2`. Cut right back to the site's name, it's the front page, which leads to the season.
- A link in the older form, with a bare plan, still opens. Nothing can tell that one of those was cut, so it may open as another tower.
- Only a clue's first 100 characters are shown, counted as Unicode's code points. The workshop's field takes no more than that.
- A message loses its spaces, dashes, brackets, quotation marks and . , ! ? ; : …. A number, any other symbol or an apostrophe inside a word gets it refused.
- The workshop names each refused word once, with the first reason that fits it: it has something other than the letters A to Z, it has over eight letters, or it isn't in the list. It gives no other reason, so only the help speaks of names.
- Any date's tower can be played from its address, even one that's still to come. The first is 0001-01-01, which offers no night before, and the year 0000 is refused like any bad date.

## The code

It's all in site/src. The files in the first two rows have no vars or views.

| Job | Files |
|-|-|
| The rules | words, barred, setting, tower, puzzle, flock, locks, history, game, saves |
| Writing and making towers | plan, link, weave, maker, message, season, rewired, nightly, wiring |
| The browser's storage and clipboard | progress, draft, trial, copying |
| Screens | app, layout, city, tonight, workshop, play, help |
| Their parts | stage, facade, switchboard, padlock, report, notice, birds, scenery |

The page uses Stet's look, icons, dialog, shortcuts and toasts. It leaves out these parts.

- **Tabs,** because each screen has an address, so they're links.
- **Toasts for a result,** because that has to stay for as long as the switches do, or for Copied, which is said on its button.
- **extra/undo,** because its steps are private, and these have to be saved with the game, shared between tabs and checked when they're read.
- **Tooltips,** because pointing at a control already traces its cable, which a tip would cover.
- **The shortcuts' help sheet,** which would give twelve rows to what one sentence says.
- **extra/data_table,** because the tower and the season are pictures, with nothing to sort or filter.
