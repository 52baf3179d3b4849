# Notes

"I" am the matchmaker. README.md says how to play, and those rules aren't repeated here.

## Rules that must always hold
1. Villagers know only what they saw where they stood, or were told by someone who stood there too, and they act on nothing else. The meddler also knows what each single prizes.
2. Every yes, no or "not yet" to a proposal comes with its reasons. They are that villager's own beliefs, and they add up to the answer.
3. Every rumor, however changed, traces back through real meetings to something that happened, or to a lie of mine or the meddler's. Every answer to "who told you that?" is a true step along that trail.
4. A family tree shows only what really happened at each meeting, and every form that the rumor took is written out in it. The meeting under it says "overheard" or "confronted" exactly where that's what happened.
5. A saved game brings back every memory and grudge, and the year goes on as if I had never left. This is about the village, so it needn't keep undismissed announcements, or whom I had turned to.
6. Nobody is promised or married to two people, or to their own kin.
7. A promise that a villager knows was broken never counts in anybody's favor with them.
8. Fondness never makes a story worse for the one it was about, and a grudge never makes it better. This is about how well the story speaks of them, and not what a jealous hearer makes of it.
9. I'm caught only in a lie that I told, and no slander counts as one. It's announced each time that I'm caught, and never when I wasn't.
10. Nobody is unmasked for a story that they didn't make up.
11. Nobody gives me a wish, a secret or a confession that the trust on the screen doesn't allow, however I ask. A secret takes three points, and the others two.
12. Nobody is betrothed or married over a doubt, except in a gentle year. Every doubt that I'm shown is one that the villager really has of that person as I ask, and showing it changes no mind and no family tree.
13. Unless my last key was refused, the line under the map names the person that I would talk to.
14. A feeling on a villager's page is the last one that I was shown, and never one that I wasn't.

## Other rules that a player would notice

### The village
- Every village has the same people, but their natures, wishes, secrets and grudges differ. Every single starts with at least one well-suited match, and a quarrel in the way of it. Two start with a crush on somebody else.
- Beginning a new year replaces the saved one, whose rumors can't be explored afterward. `N` begins a year of the same kind as the last.

### What a story counts for
- A story counts for its strength (1 to 3), times how much the hearer cares, times how firmly they believe it.
- They care threefold about the virtue that they prize, and twofold about feelings or troths toward themselves and about my lying. They care once about other deeds, a jilting, and ill words for their kin. Hearing that a possible spouse is sweet on somebody else counts once against them. Other talk of feelings and troths counts for nothing, and so do a "not yet" and an unmasking.
- They believe their eyes and their kin most (3), other neighbors less (2), and somebody who has wronged them least (1). They believe me by their points of trust.
- A belief loses a point of that every nine days. Hearsay fades to nothing, a sight to one point, and a wrong done to their face not at all.
- Only the best and the worst story about a person count under each heading: each virtue, feelings toward the hearer, feelings toward others, and troths.
- A feeling is called hostile at -12 or less, cool at -6 or less, warm from +10, smitten from +22 and in love from +30, and otherwise indifferent. Where the two could never marry, because they're kin or either is an elder, +22 or more is "devoted".

### Gossip
- News is passed on for four days. Friends soften it or pin it on an enemy, enemies sour it, and others bend it by habit. A friend is somebody at +10 or more, and an enemy at -6 or less, with 10 added for kin. News of troths isn't bent.
- A listener cuts a villager short if they've had that very story in the last nine days, or had it denied. So do I, and a feeling that I've lately had a story of, even one that I made up, isn't confessed again.
- `p` offers the good deeds that I saw, or had from somebody other than their doer. `s` offers every other story that I saw or heard, apart from troths. A story that I've had twice goes by my own sight of it, or else by the latest telling, so a secret good deed moves from `s` to `p` when somebody else says it back to me.
- Proposals, weddings and my own exposure reach me wherever I am. Everything else I have to see or hear.

### Courtship
- A suitor shows their feeling twice before they propose. The answer is no if the one who's asked is promised, or likes somebody else better. A refused suitor gives up on that person for nine days.
- At the altar, either one jilts the other if they have fallen below +10. A no from either comes before a "not yet", and one answer is kept. A couple that's still waiting at year's end doesn't count. I'm taken to the green for each feast, but may leave.
- A promise counts for nothing, and is no reason, once the one that it was made to has seen either of the two jilt the other. A "not yet" doesn't break it. A new promise between the same two counts, and doesn't revive the old one. Answers that were already given keep their reasons.
- A villager passes on news of a promise only while they believe that those two are pledged to each other.

### Confrontations and lies
- A villager who is asked about a story of themselves denies it, unless they did much the same or have come to feel that way. So a lie can come true.
- The asker stops believing a story that's denied. It counts again if I repeat it, at whatever trust they have left in me.
- Somebody who owns up to an ill story has sharp words for the asker, whatever they feel for them. That's a wrong done to the asker's face, so it never fades.
- Only what I swore to at first hand can get me caught. It does whenever my listener has that very story denied, however long ago I told it and whoever has told them since. Passing on hearsay that turns out false costs nothing, and my own lie is hearsay once it has been said back to me.
- The menu of lies shows each one whole, with its risk: "seldom checked", "often checked" or, for the grandest, "usually checked".

### Trust
- Seeing me caught costs two of a villager's three points for nine days, and one for good.
- Hearing of it costs one point, however often they hear it, until nine days after the last hearing. A softened story costs nothing. For somebody who has seen me caught, talk counts only if they hear it nine days or more after they last saw that, and then it's on top of what they've lost for good. A sight replaces earlier talk.
- What they'll do for me goes by the trust that the screen shows as I speak, even if the nine days run out in that very watch. It takes two points for them to show whom they care for when I only listen. What I was told earlier stays mine.

### Doubts
- Hearsay is a doubt only while its hearer still believes it, and hasn't put it to the suitor. A story that was owned up to is no doubt, whoever else tells it. One that was denied is a doubt again if I repeat it.
- A "not yet" is kept with all of that villager's doubts, and leaves no grudge. A suitor with a doubt of their own goes on courting.
- `a` shows doubts after the reasons, unless the year is gentle or either of the two is really married. A promise, to anybody, doesn't stop it. Each doubt gets a line, the oldest first, even if it was a reason. A story that they've had twice gets one line, for the earliest telling that's still a doubt. The line names no teller, and gives me no story to pass on.
- Before the doubts comes the wish that explains them, if I don't know it and their trust allows. It counts as if I had listened for it.

### The meddler
- The meddler is the elder that the village's number picks, and is named only when unmasked and at year's end.
- They learn of a pair by seeing or believing that one is sweet on the other, has been told "not yet" or is promised, and may go on slandering a pair that has parted. They make up ill deeds of each, in the virtue that the other prizes, and tell them to that other or to somebody who may pass them on. They never do so where I'm standing.
- They believe no slander of their own that comes back as an ill story, whether milder or worse. If it comes back as praise, or pinned on somebody else, they don't know it for theirs, and believe it as they would any hearsay. To anybody else a slander is ordinary hearsay, and its denial unmasks nobody.
- They're unmasked as often as I ask about a slander of theirs, and go on meddling. If I bring it to them myself, one step up that telling is me, so I still have to trace it to them. I may pass on the unmasking, as a secret.
- An unmasking takes the credit from all that they told or tell, even news of a troth, though a softened story of it does nothing. A point of trust that their talk has already cost me stays lost for its nine days, and their later talk costs nothing.

### Tracing and having out
- `w` offers each story that I know my companion to have, in the words that I know it by, with a mark and a date. A story that they came by twice can have two rows. They say who told them, when and in what words, or what they saw and when. That gives me no story to pass on.
- The mark says how I last learned that they have it: "told you" if I heard or overheard it from them, "from you", "traced" if somebody named them as its teller, "a doubt", or "a reason" in a proposal or its answer, even a reason for liking a rival.
- Tracing leaves the mark "a doubt" and its date, also when the answer names a teller who has that doubt too. Having the story out makes it "told you", unless that gets me caught, which leaves the mark.
- `d` offers those of the same stories that are hearsay of a deed or a feeling, which my companion still believes and hasn't put to its subject, who is here. They confront the subject at once, before any wedding, in the words that they believe. If they named the wrong person to me, I have to ask with `w` first.
- With too little trust or nothing to choose, I'm told why and no time passes.

### The screen
- Each answer to a proposal, each unmasking and each time that I'm caught is announced in the words of its diary entry. It stops the clock, and stays until Enter or Esc dismisses it, which Space doesn't. A watch's announcements come in the order that they happened, and the last watch's come before the reckoning.
- The whole reply to `a` is on the screen, and takes as many of the map's rows as it needs, until I walk or another watch passes. Any key that walks or visits brings the map back, even if I'm already there. The date, my company and the keys stay in sight, and the rest of that watch's talk may be left to the notebook. A game that's opened again shows the reply whole if I'm where I asked.
- A refusal takes the place of the line that names my company until my next key, even one that does nothing. The warning that the game isn't saved stays for as long as that's so.
- In a crowd, the line that names my company leaves out my companion's habit, and then all but the others' initials, so that the trust can be read whole.
- Each feeling that an answer shows, at a proposal or the altar, goes on its holder's page with that answer's date: the suitor's, that of the one who's asked, and theirs for a better-liked rival. Within a watch, the later in the diary wins.
- A row of a family tree says "was confronted with it" only where a villager asked the story's subject whether it was true. Any other telling, even one that I overheard or that's now about its hearer, is the hearer's name alone, or "NAME heard: STORY" if it changed.
- The meeting under a tree reads "you overheard Dunn tell Elsa." for my own row of talk that I overheard, "Ada confronted Dunn with it." for a confrontation, and "Dunn told Elsa." for any other telling.
