# Notes

## Open questions about the spec
- It doesn't say how many couples are "a few", or what makes one "well-suited". The goal here is three, and a couple is well suited when each truly has the virtue that the other prizes.
- It doesn't say whether a proposal is explained at once or at year's end. Here it's at once, in the notebook, since the player can learn from it.

## Rules that must always hold
1. Villagers know only what they saw where they stood, or were told by someone who stood there too, and they act on nothing else.
2. Every yes or no to a proposal comes with its reasons. They are that villager's own beliefs, and they add up to the answer.
3. Every rumor, however changed, traces back through real meetings to something that happened or to a lie of mine.
4. A saved game brings back every memory and grudge, and the year goes on as if I had never left.
5. Nobody is promised or married to two people, or to their own kin.
6. Fondness never makes a story worse for the one it was about, and a grudge never makes it better.
7. I'm never caught in a lie unless I told one.
