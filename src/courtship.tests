import ./minds { deed, feeling, heard, mind_of, seen, troth }
import ./story

// To Ada, Dunn is worth 30 with these, and Finn 45.
const dunn_is_fine = [seen(deed(:dunn, :wolf, 2)), seen(feeling(:dunn, :ada, 2))]
const finn_is_finer = [seen(deed(:finn, :wolf, 3)), seen(feeling(:finn, :ada, 3))]

test "the answer goes by what they believe, true or not" {
  expect answer(mind_of(:ada, dunn_is_fine), :dunn, :proposal, :gentle).verdict == :yes

  slandered = mind_of(:ada, dunn_is_fine[..] + [heard(:ivy, deed(:dunn, :rent, -3))])
  refusal = answer(slandered, :dunn, :proposal, :gentle)
  expect refusal.verdict == :not_enough
  expect refusal.opinion.reasons.map(reason => reason.weight) == [18, 12, -9]
  expect answer(slandered, :dunn, :altar, :gentle).verdict == :yes
}

test "they refuse for a rival, unless they believe that the rival is taken" {
  torn = dunn_is_fine[..] + finn_is_finer[..]
  expect answer(mind_of(:ada, torn), :dunn, :proposal, :gentle).verdict
    is :prefers(Opinion { of: :finn, .. })
  resigned = mind_of(:ada, torn + [heard(:ivy, troth(:gwen, :finn, story.promised))])
  expect answer(resigned, :dunn, :proposal, :gentle).verdict == :yes
    and sweetheart(resigned) == :dunn
}

test "a promise holds until it's broken" {
  promised = finn_is_finer[..] + [seen(troth(:dunn, :ada, story.promised))]
  expect answer(mind_of(:ada, promised), :finn, :proposal, :gentle).verdict == :promised_to(:dunn)
  freed = promised + [seen(troth(:dunn, :ada, story.jilted))]
  expect answer(mind_of(:ada, freed), :finn, :proposal, :gentle).verdict == :yes
}

fn troth_weights(beliefs: [Belief]) -> List<Int> {
  opinion.form(mind_of(:ada, copy beliefs), :dunn).reasons.map(reason => reason.weight).sorted()
}

test "a promise counts for nothing once either has broken it, and a new one counts again" {
  promise = troth(:dunn, :ada, story.promised)
  (jilting, grudge) = each(
    (troth(:dunn, :ada, story.jilted), List.filled(1, -12)),
    (troth(:ada, :dunn, story.jilted), List<Int>()),
  )

  // They can be promised and parted at one feast.
  broken: List<Belief> = [seen(promise, each(5, 6)), seen(jilting, 5)]
  expect troth_weights(broken) == grudge
  expect troth_weights(broken + [heard(:ivy, promise)]) == grudge
  expect troth_weights(broken + [seen(promise, 4)]) == grudge + [12]

  // Her own proposal is a new promise to him, and doesn't mend his.
  expect troth_weights(broken + [seen(troth(:ada, :dunn, story.promised))]) == grudge
}

test "a promise outlasts a not yet, talk of a jilting, and the end of any other promise" {
  news = each(
    seen(troth(:ada, :dunn, story.put_off)),
    heard(:ivy, troth(:ada, :dunn, story.jilted)),
    seen(troth(:ada, :finn, story.jilted)),
    seen(troth(:gwen, :dunn, story.jilted)),
  )
  expect troth_weights([seen(troth(:dunn, :ada, story.promised), 1), news]) == [12]
}

test "nobody pines for kin, or for somebody who has just refused them" {
  expect sweetheart(mind_of(:cora, [seen(deed(:dunn, :wolf, 3)), seen(feeling(:dunn, :cora, 3))]))
    is none
  expect sweetheart(mind_of(:ada, finn_is_finer[..] + [seen(troth(:finn, :ada, story.refused))]))
    is none
}

test "a proposal takes love, and some courting first" {
  courting = List.filled(declarations_before_proposing, seen(feeling(:ada, :finn, 2)))
  expect not dares_to_propose(mind_of(:ada, finn_is_finer), :finn, :gentle)
  expect dares_to_propose(mind_of(:ada, courting + finn_is_finer[..]), :finn, :gentle)
  expect not dares_to_propose(mind_of(:ada, courting + dunn_is_fine[..]), :dunn, :gentle)
}

const cowardice = deed(:dunn, :fire, -1)
const dunn_is_dear = [seen(deed(:dunn, :wolf, 3)), seen(feeling(:dunn, :ada, 3))]

fn verdict_with(news: [Belief], told: [(Size, Person)] = []) -> Verdict {
  ada = Mind.new(:ada, :courage, minds.today, dunn_is_dear[..] + news, copy told)
  answer(ada, :dunn, :proposal, :meddled).verdict
}

test "a doubt turns a yes into not yet, except in a gentle year, and leaves a no alone" {
  doubt = heard(:ivy, cowardice, each(0, 3 * mind.fading_time - 1))
  ada = mind_of(:ada, dunn_is_dear[..] + [doubt])
  occasion = each(Occasion.all)
  expect answer(ada, :dunn, occasion, :meddled).verdict == :not_yet([doubt])
  expect answer(ada, :dunn, occasion, :gentle).verdict == :yes
  expect answer(mind_of(:ada, [doubt]), :dunn, occasion, :meddled).verdict == :not_enough
}

test "only believed hearsay against the virtue that they prize is a doubt" {
  news = each(
    seen(cowardice),
    heard(:ivy, deed(:dunn, :rent, -1)),
    heard(:ivy, deed(:dunn, :fire, 1)),
    heard(:ivy, deed(:finn, :fire, -1)),
    heard(:kit, cowardice, 2 * mind.fading_time),
    Belief { ..heard(:ivy, cowardice), is_denied: true },
  )
  expect verdict_with([news]) == :yes
}

test "a story that was owned up to is no doubt, and a denied one is if it's told afresh" {
  (first, again) =
    (Belief { ..heard(:ivy, cowardice), id: 1 }, Belief { ..heard(:you, cowardice), id: 2 })
  expect verdict_with([first, again], [(1, :elsa)]) == :not_yet([first, again])
  expect verdict_with([first, again], [(1, :dunn)]) == :yes
  expect verdict_with([Belief { ..first, is_denied: true }, again], [(1, :dunn)])
    == :not_yet([again])
}

fn dares_with(news: Belief, year: Year = :meddled) -> Bool {
  courting = List.filled(declarations_before_proposing, seen(feeling(:ada, :dunn, 2)))
  dares_to_propose(mind_of(:ada, courting + dunn_is_dear[..] + [news]), :dunn, year)
}

test "a suitor waits three days after a not yet, and thinks no better or worse for it" {
  not_yet = troth(:dunn, :ada, story.put_off)
  expect not dares_with(seen(not_yet, 8)) and dares_with(seen(not_yet, 9))
  expect dares_with(seen(troth(:finn, :ada, story.put_off)))
  expect liking(mind_of(:ada, [seen(not_yet)]), :dunn) == 0
}

test "nobody proposes over a doubt of their own" {
  expect not dares_with(heard(:ivy, cowardice)) and dares_with(heard(:ivy, cowardice), :gentle)
}

test "an unmasked meddler isn't believed even about a troth" {
  news = heard(:ivy, troth(:gwen, :finn, story.promised))
  unmasking = seen(story.Story { about: :ivy, topic: :meddling, tone: -2 })
  expect partner_of(mind_of(:ada, [news]), :finn) == :gwen
  expect partner_of(mind_of(:ada, [news, unmasking]), :finn) is none
}
