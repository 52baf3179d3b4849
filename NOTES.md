# Notes

## Open questions about the spec
- Should "a doubt" go when having it out gets me caught? The ticket says that the mark changes as it did before when the story is had out, and an exposure has never changed a mark. Today a doubt that was my own lie keeps "a doubt" in `w` after that, even if I trace it, though `d` no longer offers it.
- Should the meddler forget a pair whose promise they saw broken? I took "counts for nothing" to be about a promise's weight in an opinion. Today the meddler still knows of the pair by it, and may go on slandering them.

## Rules that must always hold
1. Villagers know only what they saw where they stood, or were told by someone who stood there too, and they act on nothing else. The meddler also knows what each single prizes.
2. Every yes, no or "not yet" to a proposal comes with its reasons. They are that villager's own beliefs, and they add up to the answer.
3. Every rumor, however changed, traces back through real meetings to something that happened or to a lie of mine or the meddler's.
4. A saved game brings back every memory and grudge, and the year goes on as if I had never left. This is about the village, so it needn't keep undismissed announcements, or whom I had turned to.
5. Nobody is promised or married to two people, or to their own kin.
6. Fondness never makes a story worse for the one it was about, and a grudge never makes it better. This is about how well the story speaks of them, and not what a jealous hearer makes of it.
7. I'm never caught in a lie unless I told one.
8. A family tree shows only what really happened at each meeting, and every form that the rumor took is written out in it. The meeting under it says "overheard" or "confronted" exactly where that's what happened.
9. Nobody gives me a wish, a secret or a confession that the trust on the screen doesn't allow, however I ask. A secret takes three points, and the others two.
10. Every time that I'm caught is announced, and I'm never told that I was caught when I wasn't.
11. Every answer to "who told you that?" is true, so the trail ends at a witness, at me or at the meddler.
12. Nobody is unmasked for a story that they didn't make up, and no slander counts as my lie.
13. Nobody is betrothed or married over a doubt, except in a gentle year.
14. Every doubt that I'm shown is one that the villager really has of that person, as I ask.
15. Showing a doubt changes no villager's mind, and no family tree.
16. A promise that a villager knows was broken never counts in anybody's favor with them.
17. Unless my last key was refused, the line under the map names the person that I would talk to.
18. A feeling on a villager's page is the last one that I was shown, and never one that I wasn't.

## Other rules that a player would notice
- The goal is three couples. A couple is well suited when each truly has the virtue that the other prizes.
- A proposal is explained at once, in the notebook. Each feeling that an answer shows, at a proposal or the altar, goes on its holder's page with that answer's date: the suitor's, that of the one who's asked, and theirs for a better-liked rival. Within a watch, the later in the diary wins.
- Each answer to a proposal, each unmasking and each time that I'm caught is announced in the words of its diary entry. It stops the clock, and stays until Enter or Esc dismisses it, which Space doesn't. A watch's announcements come in the order that they happened, and the last watch's come before the reckoning.
- There are eight single villagers and four elders, the same in every village. Their natures, wishes, secrets and grudges differ. Any two singles from different cottages may marry.
- Everybody starts with at least one well-suited match, and a quarrel in the way of it. Two start with a crush on somebody else.
- A story counts for its strength (1 to 3), times how much the hearer cares, times how firmly they believe it. They care threefold about the virtue that they prize, and twofold about feelings or troths toward themselves and about the matchmaker's lying. They care once about other deeds, a jilting, and ill words for their kin. Other talk of feelings and troths counts for nothing, apart from jealousy, and so do a "not yet" and an unmasking.
- A promise counts for nothing, and is no reason, once the one that it was made to has seen either of the two jilt the other. A "not yet" doesn't break it. A new promise between the same two counts, and doesn't revive the old one. Answers that were already given keep their reasons.
- They believe their eyes, their kin and a matchmaker that they trust fully (3), other neighbors less (2), and somebody who has wronged them least (1).
- A belief loses a point of that every nine days. Hearsay fades to nothing, a sight to one point, and a wrong done to their face not at all.
- Only the best and the worst story about a person count under each heading: each virtue, feelings toward the hearer, feelings toward others, and troths.
- Hearing that a possible spouse is sweet on somebody else counts against them.
- A villager courts at +22, and proposes at +30 after showing it twice. With a doubt of their own they go on courting, and don't propose until it's gone. The answer is yes at +22, unless they're promised, like somebody else better or have a doubt. A refused suitor gives up on that person for nine days.
- A feeling is called hostile at -12 or less, cool at -6 or less, warm from +10, smitten from +22 and in love from +30, and otherwise indifferent. Where the two could never marry, because they're kin or either is an elder, +22 or more is "devoted".
- A betrothed couple weds at the next feast, unless either has fallen below +10, and jilts the other, or has a doubt. The matchmaker is taken to the green for each feast, but may leave.
- News is passed on for four days. Friends and kin soften it or pin it on an enemy, enemies sour it, and others bend it by habit. News of troths isn't bent, and a promise that has been broken is no longer passed on. A friend is somebody at +10 or more, and an enemy at -6 or less, with 10 added for kin.
- A listener cuts a villager short if they've had that very story in the last nine days, or had it denied. So do I, and a feeling that I've lately had a story of, even one that I made up, isn't confessed again.
- A villager who is asked about a story of themselves denies it, unless they did much the same or have come to feel that way. So a lie can come true. The asker stops believing a story that's denied. It counts again if I repeat it, at whatever trust they have left in me.
- The menu of lies shows each one whole, with its risk: "seldom checked", "often checked" or, for the grandest, "usually checked".
- Only what the matchmaker swore to at first hand can get her caught. It does whenever her listener has that very story denied, however long ago she told it and whoever has told them since. Passing on hearsay that turns out false costs nothing.
- Seeing her caught costs two of a villager's three points of trust for nine days, and one for good. Hearing of it, however often, costs one for nine days, unless the story was softened. For somebody who has seen her caught, talk counts only if they hear it nine days or more after they last saw that, and then it's on top of what they've lost for good. A first sight replaces earlier talk. They tell secrets only at three, open their hearts at two, and won't talk at none.
- At one point of trust, asking still takes a watch, and shows the feeling with its number, its reasons and any doubts. But they confess nothing, whether love, warmth or dislike, so I get no story of their feelings to pass on. What I was told earlier stays mine.
- A wish, a secret and a confession go by the trust that the screen shows as I speak, even if the nine days run out in that very watch. So does whether they show whom they care for when I only listen.
- Proposals, weddings and her own exposure reach the matchmaker wherever she is. Everything else she has to see or hear.
- A row of a family tree says "was confronted with it" only where a villager asked the story's subject whether it was true. Any other telling, even one that I overheard or that's now about its hearer, is the hearer's name alone, or "NAME heard: STORY" if it changed.
- The meeting under a tree reads "you overheard Dunn tell Elsa." for my own row of talk that I overheard, "Ada confronted Dunn with it." for a confrontation, and "Dunn told Elsa." for any other telling.
- Beginning a new year replaces the saved one, and its rumors can't be explored afterward.
- A gentle year has no meddler, and doubts hold nobody back in it. A year that was saved before there were meddlers is gentle, and N begins a year of the same kind as the last.
- The meddler is the elder that the village's number picks, and is named only when unmasked and at year's end.
- The meddler learns of a pair by seeing or believing that one is sweet on the other, has been told "not yet" or is promised. They then make up ill deeds of each, in the virtue that the other prizes, and tell them to that other or to somebody who may pass them on. They never do so where I'm standing.
- The meddler believes no slander of their own, even when it comes back to them milder or worse. If it comes back pinned on somebody else, they don't know it for theirs. To anybody else it's ordinary hearsay, and its denial unmasks nobody.
- A doubt is hearsay that a suitor fails in the virtue that the hearer prizes, which they still believe and haven't put to the suitor. A story that was owned up to is no doubt, whoever else tells it. One that was denied is a doubt again if I repeat it.
- A doubt turns a yes into "not yet", which is kept with all of that villager's doubts, and leaves no grudge. The suitor waits three days to ask them again. At the altar a no from either comes first, and one answer is kept. The wedding waits for the next feast, and a couple that's still waiting at year's end doesn't count.
- Asking a single about somebody that they could marry shows their doubts of that person after the reasons, unless the year is gentle or either is really married. A promise, to anybody, doesn't stop it. Their wish comes before the doubts, if I don't know it and the screen shows two points of trust, and counts as if I had listened for it.
- The whole answer to `a` is on the screen, and takes as many of the map's rows as it needs, until I walk or another watch passes. Any key that walks or visits brings the map back, even if I'm already there. The date, my company and the keys stay in sight, and the rest of that watch's talk may be left to the notebook. A game that's opened again shows the answer whole if I'm where I asked.
- Each doubt gets a line, the oldest first, even if it was a reason. A story that they've had twice gets one, for the earliest telling that's still a doubt, and that's the telling that `w` and `d` mark "a doubt". The line names no teller, and gives me no story to pass on.
- Tracing leaves the mark "a doubt" and its date as they were, also when the answer names a teller who has that doubt too. Anything else that shows me the story afresh still replaces the mark, such as having it out, which makes it "told you" unless that gets me caught.
- `w` and `d` take a watch, and need two points of trust on the screen. With less, or nothing to choose, I'm told why and no time passes.
- `w` offers each story that I heard my companion tell, told them, traced to them, or had as their reason or doubt, in the words that I know it by. A story that they came by twice can have two rows. They say who told them, when and in what words, or what they saw and when. That gives me no story to pass on.
- Asked about a slander that they made up, the meddler is unmasked, as often as I ask. If I bring it to them myself, one step up that telling is me, so I still have to trace it to them. Those who see it give no credit, for good, to anything that the meddler told or tells them, even news of a troth. Those who hear of it, unsoftened, do the same for nine days. A point of trust that the meddler's talk has already cost me stays lost for its nine days, and their later talk costs nothing. I may pass on the unmasking, as a secret. The meddler goes on meddling.
- `d` offers those of the same stories that are hearsay of a deed or a feeling, which my companion still believes and hasn't put to its subject, who is here. They confront the subject at once, before any wedding, in the words that they believe. If they named the wrong person to me, I have to ask with `w` first.
- A refusal takes the place of the line that names my company until my next key, even one that does nothing. The warning that the game isn't saved stays for as long as that's so.
- In a crowd, the line that names my company leaves out my companion's habit, and then all but the others' initials, so that the trust can be read whole.
