import ./minds { deed, feeling, heard, mind_of, seen, troth }

const gift = deed(:dunn, :rent, 2)
const debt = deed(:dunn, :rent, -2)

test "fresh news is passed on, but not to its teller or its subject" {
  stale = seen(deed(:finn, :wolf, 3), news_time)
  ada = mind_of(:ada, [heard(:cora, gift), seen(debt), stale, seen(deed(:ada, :wolf, 3))])
  expect news_for(ada, :elsa).map(belief => belief.story) == [debt, gift]
  expect news_for(ada, :cora).map(belief => belief.story) == [debt]
  expect news_for(ada, :dunn).is_empty()
}

test "a promise is news until the teller has seen it broken" {
  promise = troth(:dunn, :gwen, story.promised)
  jilting = troth(:gwen, :dunn, story.jilted)
  expect news_for(mind_of(:ivy, [seen(promise)]), :finn).map(belief => belief.story) == [promise]

  after_the_feast = mind_of(:ivy, [seen(promise, 2), seen(jilting, 1)])
  expect news_for(after_the_feast, :finn).map(belief => belief.story) == [jilting]
}

test "a promise that's made again is news again, though the broken one still counts for nothing" {
  promise = troth(:dunn, :gwen, story.promised)
  broken = seen(promise, 3)
  gwen = mind_of(:gwen, [broken, seen(troth(:dunn, :gwen, story.jilted), 2), seen(promise, 1)])
  expect news_for(gwen, :finn).has(broken) and gwen.weigh(broken) == 0
}

test "nobody tells the same person twice" {
  ada = Mind.new(:ada, :courage, minds.today, [seen(gift)], [(0, :elsa)])
  expect news_for(ada, :elsa).is_empty() and news_for(ada, :finn).size == 1
}

test "a grudge sours a story, and fondness softens it or shifts the blame" {
  grudge = mind_of(:ada, [seen(feeling(:dunn, :ada, -2))])
  fond = mind_of(:ada, [seen(deed(:dunn, :wolf, 2)), seen(feeling(:kit, :ada, -2))])
  expect choose_bend(grudge, gift, 0) == :soured and choose_bend(grudge, gift, 99) == :faithful
  expect choose_bend(fond, gift, 0) == :softened and choose_bend(fond, debt, 50) == :softened
  expect choose_bend(fond, debt, 0) == :blamed(:kit)
  expect choose_bend(mind_of(:cora, []), debt, 50) == :softened  // She's Dunn's sister.
  expect choose_bend(grudge, deed(:dunn, :rent, -3), 0) == :faithful
}

test "somebody with no feelings in the matter bends it by habit" {
  expect choose_bend(mind_of(:ada, []), gift, 0) == :faithful
  expect choose_bend(mind_of(:ivy, []), gift, 0) == :embroidered
  expect choose_bend(mind_of(:kit, []), gift, 0) == :darkened
  expect choose_bend(mind_of(:lob, []), gift, 0) == :muddled(:cora)
  expect choose_bend(mind_of(:lob, []), feeling(:dunn, :cora, 1), 0) == :faithful
}

test "they ask about hearsay, and not about what they saw" {
  ada = mind_of(:ada, [
    seen(gift),
    heard(:cora, debt),
    heard(:dunn, gift),
    heard(:cora, deed(:dunn, :rent, 1)),
  ])
  expect fresh_hearsay(ada, :dunn).map(belief => belief.story) == [debt, deed(:dunn, :rent, 1)]
}

test "they own up to what they did, and to what they have come to feel" {
  dunn = mind_of(:dunn, [
    seen(deed(:dunn, :coat, 1)),
    heard(:ivy, debt),
    heard(:you, deed(:ada, :wolf, 2)),
  ])
  expect owns_up(dunn, gift) and not owns_up(dunn, debt)
  expect not owns_up(dunn, deed(:dunn, :rent, 3))
  expect owns_up(dunn, feeling(:dunn, :ada, 2)) and not owns_up(dunn, feeling(:dunn, :elsa, 2))
  expect not owns_up(dunn, feeling(:dunn, :ada, -2))
}
