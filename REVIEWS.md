# Reviews

## 2027-01-06, of eec5bb9

One bug. Each case is a new year with a meddler, on the built program at 80 by 24. To wait is to press Space, and every announcement is dismissed.

### Bug: a jilted villager still says that they're promised

- **Input.** Village 0: type `vaff31` and `vffa41`, wait 24 times, and type `vffa46`. Finn jilts Ada at the May Feast. Now type `vaaf`.
- **The right answer.** Ada doesn't tell me that Finn is promised to her. Both are free, and she was there. NOTES.md says that "a promise that has been broken is no longer passed on", and README.md that "Nobody is said or believed to be promised when they're free, even with a matchmaker who breaks couples up."
- **What it did.**

      Ada's feeling for Finn: indifferent (+2).
      Ada believes Finn is sweet on Ada (+12).
      Ada believes Finn is promised to Ada (+12).
      Ada believes Finn jilted Ada (-12).

  Finn's page in the notebook gains "Finn is promised to Ada (from Ada)", dated the day after the jilting. She says it again after 12 more waits. The same recipe does it to other couples, in villages 0, 1 and 2. In random years, a broken promise also came up as a reason, at +4 or +8, in the answer to a later proposal.

### For the owner to decide

I saw each of these, and don't count them as bugs.

1. **Should a broken promise still count in a suitor's favor?** NOTES.md's weights allow it. Above, it cancels the jilting exactly.
2. **I can spread my own lie at no further risk.** Village 3: `vafd34` tells Ada a lie, `vaad` gives it back to me as her reason, and `vesd1` tells it to Elsa as hearsay. Type `ve`, wait once, and type `vedd1`. It's "hotly denied", and I'm not caught. NOTES.md says that passing on hearsay costs nothing.
3. **The doubts can all be hidden at 80 by 24.** Village 37: wait 23 times, and type `vcaf`. Both doubts are behind "… and more, in the notebook.", though they're what I asked for. This is NOTES.md's second open question.
4. **A secret moves from `s` to `p` when it's said back to me.** Village 3: type `val` twice, `vdsa1` and `vdaa`. Ada's secret is now gone from `vds`, and `vdpa` has it as "from Dunn". No page gives this rule.
5. **"Feelings, when you last knew them" leaves out proposals.** Village 0: type `vaff31` and `vffa41`, wait 15 times, and type `na`. The announcement has just shown Ada "in love (+35)", and her page says "Spring 1, Finn: smitten (+27)".
6. **A reputation gets a mark for each hearing, and not for each deed.** Village 3: type `vafd14`, `vaad` three times, and `nd`. My one fib shows as "said ---".
7. **Moving the save's folder during play lets a second copy in.** The first copy warns "Not saved", until a second, started with the same `--folder`, makes the folder again. Both then save there, and the last to save wins. The first quit with 0 and no message, and the next run opened the second's year. The moved folder keeps what was saved before the move.

### Tried, with nothing found

- Reading all of the game's code against NOTES.md, and the ticket's first and third cases on the built program.
- 600 whole years of both kinds, by matchmakers who mix honest play, lies and breaking couples up with random choices from the menus. Nothing panicked, every choice on offer was allowed, every doubt that was shown could be traced, and each year came back whole from its save.
- A save that's empty, cut short, doubled or a folder. Each is refused and left alone. Links to the folder and within it work, and one that leads out of it is refused.
- A second copy, a terminal that's closed in mid-play, no terminal, no HOME, and the largest village number followed by N.
- Every initial in the notebook, keys outside ASCII, and resizing from 20 by 3 to 400 by 150.
- One story passed back and forth all year, for a tree of 214 tellings. Its deepest rows wrap and are hard to follow, but can be read.

## 2027-01-06, a second review, of d034a59

One small bug more. The code hasn't changed since the review above, so its bug is still open. The cases are set up in the same way.

### Bug: after a refusal, Tab leaves the wrong person on the screen

- **Input.** Village 3: type `vafd34`, wait twice, and type `vadd1`, which gets me caught. Type `vaw`, which Ada refuses, and press Tab.
- **The right answer.** The line under the map reads "Forge: Ada Bram Gwen · Bram trusts you, and makes every tale taller.", as it does if I leave out the `w`. README.md says that "Tab turns to the next person there". That line is the only place that shows whom I've turned to, and "the trust on the screen" that rule 9 goes by.
- **What it did.** The line still reads "Ada distrusts you, and won't do that for you.", so Tab seems to have done nothing. But I have turned, and `l` spends a watch on Bram, who confides his wish.

  It needs no lie. In village 3, `vaw` and Tab leave "You know of no story that Ada has. Listen to them first." If I do as it says and type `l`, I listen to Dunn. The line also outlasts opening and closing a menu or the notebook.

### For the owner to decide

I saw each of these, and don't count them as bugs.

1. **Having out a doubt that's owned up to leaves a grudge for good, and no page says so.** Village 12: type `vafd24`, wait twice, and type `vadd1`. "It isn't denied.", and "Dunn had sharp words for Ada." `vaad` shows that she has gone from cool (-9) to hostile (-15), and the sharp words still count -6 on Winter 7. README.md says only that `d` clears a doubt, and that nobody picks a quarrel unless they feel hostile. This retort reads and weighs just as a quarrel does, and comes whatever they feel.
2. **Talk of one lie can cost trust for far more than nine days.** Village 27: type `vafd31`, which gets me caught, wait 47 times, and type `vi`. Ivy only heard of it, and has been wary since Spring 1, for nearly 16 days, because she heard it again in worse words. NOTES.md says "Hearing of it, however often, costs one for nine days". Should each hearing begin the nine days again?
3. **Tracing a doubt takes away its mark.** Village 37: wait 23 times, type `vcaf` and `vcwf1`, wait once, and type `vcdf`. The story of the mule is still a doubt, but reads "(told you, Spring 9)", beside the other's "(a doubt, Spring 8)".
4. **`w` says "told you" of talk that I only overheard.** Village 3: wait twice, and type `vdwh`. Dunn told that story to Cora, as the diary says.
5. **The meddler believes and spreads their own slander if it comes back as praise.** Village 376: wait out the year, and open "Cora fritters every penny on ale (Jory's lie)". Jory hears it back as "Cora stood the carters a round", and tells Elsa "Cora paid a widow's rent". A test asks for this, but README.md and NOTES.md say that they don't believe it "even when it comes back to them milder". It happened in 1 of 400 idle years.
6. **A lie that's "usually checked" was checked about half the time.** I told one single a brave deed of another in the first watch, and then waited. Of 150 such lies at each strength, 13 "seldom checked", 43 "often checked" and 73 "usually checked" were put to their subject.

### Tried, with nothing found

- Reading the game's code again, mostly for the interface's state and for what happens that no page describes.
- The start of 3,000 villages. Each has two crushes, one piece of praise for each single, and a well-suited match for each with a quarrel in the way.
- Killing the game with a menu, the notebook or the help open, and just after 20 quick waits. Each came back at the same watch. Ctrl-C while time runs, and Ctrl-Z and `fg`.
- Stopping the clock with unusual keys, and shrinking the terminal while it runs, which holds the clock.
- A `--folder` that's a file, or has spaces, braces, `..` or a closing slash. An empty XDG_STATE_HOME, TERM=dumb, LANG=C, piped output and bad flags.
- The pages at year's end: both ends of the diary, the end of a tree and of the rumors, a filter after scrolling, and Enter on an empty list.
