import ./folk { Whereabouts }
import ./minds { deed, feeling, heard, made_up, mind_of, seen }

const scandal = Story { about: :you, topic: :lying, tone: -2 }

fn weight(belief: Belief, others: [Belief] = []) -> Int { mind_of(:ada, copy others).weigh(belief) }

test "a mind holds its own memories, and knows only who told it" {
  var record = Chronicle.new(Whereabouts.at_home())
  record.happen(:rose, deed(:bram, :rent, 2), [:bram])
  ivys = record.tell(0, :ivy, :faithful)
  adas = record.tell(ivys, :ada, :soured)
  expect recall(record, :ada, :courage).beliefs
    == [Belief { id: adas, story: deed(:bram, :rent, -2), when: 0, basis: :heard(:ivy, false) }]
  expect recall(record, :ivy, :courage).beliefs[0].basis == :heard(:bram, true)
  expect recall(record, :ivy, :courage).told == [(ivys, Person.ada)]
  expect recall(record, :cora, :courage).beliefs.is_empty()
}

test "the virtue that they prize counts three times" {
  expect weight(seen(deed(:dunn, :wolf, 2))) == 18 and weight(seen(deed(:dunn, :rent, 2))) == 6
  expect weight(seen(deed(:dunn, :wolf, -1))) == -9
}

test "kin are believed more than neighbors, and neighbors more than enemies" {
  gift = deed(:dunn, :rent, 1)
  expect weight(heard(:bram, gift)) == 3 and weight(heard(:cora, gift)) == 2
  expect weight(heard(:cora, gift), [seen(feeling(:cora, :ada, -1))]) == 1
  expect weight(Belief { ..heard(:bram, gift), is_denied: true }) == 0
}

test "hearsay fades away, a sight fades a little, and a grudge stays" {
  gift = deed(:dunn, :rent, 1)
  expect weight(heard(:cora, gift, fading_time - 1)) == 2
    and weight(heard(:cora, gift, fading_time)) == 1
  expect weight(heard(:cora, gift, 4 * fading_time)) == 0
    and weight(seen(gift, 4 * fading_time)) == 1
  expect weight(seen(feeling(:dunn, :ada, -2), 4 * fading_time)) == -12
}

test "they're jealous of a possible spouse, and loyal to their kin" {
  expect weight(seen(feeling(:dunn, :elsa, 2))) == -6
    and weight(seen(feeling(:bram, :elsa, 2))) == 0
  expect weight(seen(feeling(:dunn, :bram, -1))) == -3
    and weight(seen(feeling(:dunn, :elsa, -1))) == 0
}

test "a lie costs the matchmaker trust, and cheapens what she said before" {
  expect mind_of(:ada, []).trust() == 3
  expect mind_of(:ada, [heard(:ivy, scandal), heard(:kit, scandal)]).trust() == 2
  expect mind_of(:ada, [heard(:ivy, scandal, fading_time)]).trust() == 3
  expect mind_of(:ada, [seen(scandal)]).trust() == 1
  expect mind_of(:ada, [seen(scandal, 4 * fading_time)]).trust() == 2
  expect mind_of(:ada, [seen(scandal), seen(scandal)]).trust() == 0
  expect weight(heard(:you, deed(:dunn, :wolf, 2), 5), [seen(scandal)]) == 6
}

fn trust_after(beliefs: [Belief]) -> Credence { mind_of(:ada, copy beliefs).trust() }

test "talk of her lying is news again nine days after they last saw her caught" {
  expect trust_after([seen(scandal, 27), heard(:ivy, scandal)]) == 1
  expect trust_after([seen(scandal, 27), heard(:ivy, scandal, 1)]) == 2
  expect trust_after([seen(scandal, 26), heard(:ivy, scandal)]) == 1
  expect trust_after([seen(scandal, 80), seen(scandal, 27), heard(:ivy, scandal)]) == 0
  expect trust_after([seen(scandal, 80), seen(scandal, 27), heard(:ivy, scandal, 1)]) == 1
}

test "such news costs one point for nine days, however often it's heard, unless it was softened" {
  sight = seen(scandal, 80)
  expect trust_after([sight, heard(:ivy, scandal, 26)]) == 1
  expect trust_after([sight, heard(:ivy, scandal, 27)]) == 2
  expect trust_after([sight, heard(:ivy, scandal, 5), heard(:kit, scandal.bent(:soured))]) == 1
  expect trust_after([sight, heard(:ivy, scandal.bent(:softened))]) == 2
}

test "talk adds nothing to a sight that comes after it" {
  expect trust_after([heard(:ivy, scandal, each(0, 3)), seen(scandal)]) == 1
}

test "the meddler believes no slander of their own, even when it comes back" {
  slander = made_up(deed(:dunn, :wolf, -1))
  ivy = mind_of(:ivy, [slander])
  expect ivy.credence(slander) == 0
  expect ivy.credence(heard(each(:ada, :you), deed(:dunn, :wolf, each(-1, -3)))) == 0
  expect ivy.credence(seen(slander.story)) == 3
  for other in [deed(:dunn, :wolf, 1), deed(:dunn, :fire, -1), deed(:finn, :wolf, -1)] {
    expect ivy.credence(heard(:ada, other)) == 3
  }
}

const unmasking = Story { about: :kit, topic: :meddling, tone: -2 }

test "seeing the meddler unmasked takes all credit from their word for good, and hearing of it for nine days" {
  (earlier, later) = (heard(:kit, deed(:dunn, :rent, 1), 5), heard(:kit, deed(:dunn, :rent, 1)))
  for news in [
    seen(unmasking, 100),
    heard(:ivy, unmasking, 26),
    heard(:you, unmasking.bent(:soured)),
  ] {
    expect weight(earlier, [news]) == 0 and weight(later, [news]) == 0
    expect weight(heard(:lob, later.story), [news]) == 2 and trust_after([news]) == 3
  }

  for news in [heard(:ivy, unmasking, 27), heard(:ivy, unmasking.bent(:softened))] {
    expect weight(earlier, [news]) == 2 and weight(later, [news]) == 2
  }
}

test "an unmasked meddler's talk of her lying costs nothing, but what it had cost stays lost" {
  expect trust_after([seen(unmasking), heard(:kit, scandal)]) == 3
  expect trust_after([heard(:ivy, unmasking, 26), heard(:kit, scandal)]) == 3
  expect trust_after([heard(:ivy, unmasking, 27), heard(:kit, scandal)]) == 2
  expect trust_after([seen(unmasking), heard(:lob, scandal)]) == 2
  expect trust_after([heard(:kit, scandal), seen(unmasking)]) == 2
}
