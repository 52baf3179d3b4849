# Reviews

## 2027-01-06, of eec5bb9

One bug. Each case is a new year with a meddler, on the built program at 80 by 24. To wait is to press Space, and every announcement is dismissed.

### Bug: a jilted villager still says that they're promised

- **Input.** Village 0: type `vaff31` and `vffa41`, wait 24 times, and type `vffa46`. Finn jilts Ada at the May Feast. Now type `vaaf`.
- **The right answer.** Ada doesn't tell me that Finn is promised to her. Both are free, and she was there. NOTES.md says that "a promise that has been broken is no longer passed on", and README.md that "Nobody is said or believed to be promised when they're free, even with a matchmaker who breaks couples up."
- **What it did.**

      Ada's feeling for Finn: indifferent (+2).
      Ada believes Finn is sweet on Ada (+12).
      Ada believes Finn is promised to Ada (+12).
      Ada believes Finn jilted Ada (-12).

  Finn's page in the notebook gains "Finn is promised to Ada (from Ada)", dated the day after the jilting. She says it again after 12 more waits. The same recipe does it to other couples, in villages 0, 1 and 2. In random years, a broken promise also came up as a reason, at +4 or +8, in the answer to a later proposal.

### For the owner to decide

I saw each of these, and don't count them as bugs.

1. **Should a broken promise still count in a suitor's favor?** NOTES.md's weights allow it. Above, it cancels the jilting exactly.
2. **I can spread my own lie at no further risk.** Village 3: `vafd34` tells Ada a lie, `vaad` gives it back to me as her reason, and `vesd1` tells it to Elsa as hearsay. Type `ve`, wait once, and type `vedd1`. It's "hotly denied", and I'm not caught. NOTES.md says that passing on hearsay costs nothing.
3. **The doubts can all be hidden at 80 by 24.** Village 37: wait 23 times, and type `vcaf`. Both doubts are behind "… and more, in the notebook.", though they're what I asked for. This is NOTES.md's second open question.
4. **A secret moves from `s` to `p` when it's said back to me.** Village 3: type `val` twice, `vdsa1` and `vdaa`. Ada's secret is now gone from `vds`, and `vdpa` has it as "from Dunn". No page gives this rule.
5. **"Feelings, when you last knew them" leaves out proposals.** Village 0: type `vaff31` and `vffa41`, wait 15 times, and type `na`. The announcement has just shown Ada "in love (+35)", and her page says "Spring 1, Finn: smitten (+27)".
6. **A reputation gets a mark for each hearing, and not for each deed.** Village 3: type `vafd14`, `vaad` three times, and `nd`. My one fib shows as "said ---".
7. **Moving the save's folder during play lets a second copy in.** The first copy warns "Not saved", until a second, started with the same `--folder`, makes the folder again. Both then save there, and the last to save wins. The first quit with 0 and no message, and the next run opened the second's year. The moved folder keeps what was saved before the move.

### Tried, with nothing found

- Reading all of the game's code against NOTES.md, and the ticket's first and third cases on the built program.
- 600 whole years of both kinds, by matchmakers who mix honest play, lies and breaking couples up with random choices from the menus. Nothing panicked, every choice on offer was allowed, every doubt that was shown could be traced, and each year came back whole from its save.
- A save that's empty, cut short, doubled or a folder. Each is refused and left alone. Links to the folder and within it work, and one that leads out of it is refused.
- A second copy, a terminal that's closed in mid-play, no terminal, no HOME, and the largest village number followed by N.
- Every initial in the notebook, keys outside ASCII, and resizing from 20 by 3 to 400 by 150.
- One story passed back and forth all year, for a tree of 214 tellings. Its deepest rows wrap and are hard to follow, but can be read.
