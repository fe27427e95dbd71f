# Lights Out for Migration

A word puzzle in a web page. Each window of a tower shows a letter, and each switch controls a scattering of windows on several floors. Throw switches until every floor's lit letters spell a word, and a flock of 100 birds flies past. The darker the tower, the more get through, and the darkest answer reads as a message from the roof down.

- **Season** has twelve towers, of 4 to 12 switches.
- **Tonight** has a tower for each date, which is the same for everyone.
- **Make a tower** hides your own message in one, and gives you a link to send.

Press a switch or a window to throw its circuit, or point at one to trace its cable. The keys 1 to 9, 0, - and = throw the switches too, H gives a hint, and R puts all the lights on. Your games are kept in the browser.

    stet run --watch    # serves it at http://127.0.0.1:8080
    stet test
    stet prove
    stet release        # writes the site to site/dist

Serve it at the top of a site, with index.html for every address that isn't a file. It's written in Stet, whose pages are experimental, and it has been tried only in Chromium.

## The rules that it keeps

These are proved, for every tower and every setting.

- Every window is on exactly one circuit. A tower has at most twelve switches, and each one reaches at least two floors.
- Throwing a switch changes its own circuit and no other.
- A floor reads as its lit letters from left to right, and each of its other windows counts as dark.
- A setting is accepted if and only if every floor spells a listed word, whether or not anyone planned it.
- Some accepted setting has the darkest possible score, and none has a darker one. A tower is refused as unsolvable only if no setting solves it.
- Of two answers, the darker lets more birds through. All 100 get through just when the answer is as dark as possible.
- No move lowers your best score, and your best is always a real answer.

That a made tower's darkest answer spells its message is checked on every call, since the maker guesses wirings until one passes.

These are only tested.

- Looking a word up in the list, adding the floors' dark windows up into the score, and that well-formed towers aren't refused.
- That the maker finds a wiring, which is tried on generated messages and on every night of 2027, and that no other answer ties with the message.
- The hints, the count of answers, the season's total, links and saving.
- All that the page draws and says. Page tests read back the letters, scores, cable and birds, and play the whole season. The colors, the animation and the notice for a refused copy were only checked by hand.

## Where the brief was silent

- The score is the number of dark windows. A floor that's wholly dark isn't a word, but A and I are.
- The birds that get through are the score's share of the darkest possible, rounded down. The rest circle the roof, and none is hurt.
- A hint names one floor's word in the darkest answer. Hints are free.
- The list has about 18,000 everyday words of up to eight letters, mostly in American spelling. It was written for this game, and regular endings were added with a spelling checker's help, so some real words are missing. You can search it from the help.
- A change to the list can change a tower's darkest score, and a change to the list or the maker rewires the nightly towers. Links and the season keep their wiring, and a test pins the season's messages.
- Any date's tower can be played from its address, even one that's still to come.

## The code

It's all in site/src. The files in the first two rows have no vars or views.

| Job | Files |
|-|-|
| The rules | words, setting, tower, puzzle, flock, game |
| Writing and making towers | plan, weave, maker, message, season, nightly, wiring |
| Saving | progress |
| Screens | app, layout, city, tonight, workshop, play, help |
| Their parts | stage, facade, switchboard, report, birds, scenery |

The page uses Stet's look, icons, dialog and shortcuts. It leaves out these parts.

- **Tabs,** because each screen has an address, so they're links.
- **Toasts,** because a result has to stay for as long as the switches do, and Copied is said on its button.
- **Tooltips,** because pointing at a control already traces its cable, which a tip would cover.
- **The shortcuts' help sheet,** which would give twelve rows to what one sentence says.
- **extra/data_table,** because the tower and the season are pictures, with nothing to sort or filter.
