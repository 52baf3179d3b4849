import ./minds { deed, feeling, heard, mind_of, seen }
import ./story { Story, Tone }

fn troth(about: Person, toward: Person, tone: Tone) -> Story {
  Story { about, topic: :troth(toward), tone }
}

// To Ada, Dunn is worth 30 with these, and Finn 45.
const dunn_is_fine = [seen(deed(:dunn, :wolf, 2)), seen(feeling(:dunn, :ada, 2))]
const finn_is_finer = [seen(deed(:finn, :wolf, 3)), seen(feeling(:finn, :ada, 3))]

test "the answer goes by what they believe, true or not" {
  expect answer(mind_of(:ada, dunn_is_fine), :dunn, :proposal).verdict == :yes

  slandered = mind_of(:ada, dunn_is_fine[..] + [heard(:ivy, deed(:dunn, :rent, -3))])
  refusal = answer(slandered, :dunn, :proposal)
  expect refusal.verdict == :not_enough
  expect refusal.opinion.reasons.map(reason => reason.weight) == [18, 12, -9]
  expect answer(slandered, :dunn, :altar).verdict == :yes
}

test "they refuse for a rival, unless they believe that the rival is taken" {
  torn = dunn_is_fine[..] + finn_is_finer[..]
  expect answer(mind_of(:ada, torn), :dunn, :proposal).verdict
    is :prefers(Opinion { of: :finn, .. })
  resigned = mind_of(:ada, torn + [heard(:ivy, troth(:gwen, :finn, story.promised))])
  expect answer(resigned, :dunn, :proposal).verdict == :yes and sweetheart(resigned) == :dunn
}

test "a promise holds until it's broken" {
  promised = finn_is_finer[..] + [seen(troth(:dunn, :ada, story.promised))]
  expect answer(mind_of(:ada, promised), :finn, :proposal).verdict == :promised_to(:dunn)
  freed = promised + [seen(troth(:dunn, :ada, story.jilted))]
  expect answer(mind_of(:ada, freed), :finn, :proposal).verdict == :yes
}

test "nobody pines for kin, or for somebody who has just refused them" {
  expect sweetheart(mind_of(:cora, [seen(deed(:dunn, :wolf, 3)), seen(feeling(:dunn, :cora, 3))]))
    is none
  expect sweetheart(mind_of(:ada, finn_is_finer[..] + [seen(troth(:finn, :ada, story.refused))]))
    is none
}

test "a proposal takes love, and some courting first" {
  courting = List.filled(declarations_before_proposing, seen(feeling(:ada, :finn, 2)))
  expect not dares_to_propose(mind_of(:ada, finn_is_finer), :finn)
  expect dares_to_propose(mind_of(:ada, courting + finn_is_finer[..]), :finn)
  expect not dares_to_propose(mind_of(:ada, courting + dunn_is_fine[..]), :dunn)
}
