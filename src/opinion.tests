import ./minds { deed, feeling, heard, mind_of, seen }
import ./story { Tale, Tone }

test "an opinion lists the best and worst under each heading, the weightiest first" {
  ada = mind_of(:ada, [
    heard(:cora, deed(:dunn, :rent, 1)),
    seen(deed(:dunn, :coat, 2)),
    heard(:cora, deed(:dunn, :rent, -2)),
    seen(feeling(:dunn, :ada, -2)),
    heard(:bram, deed(:dunn, :wolf, 3)),
    seen(deed(:finn, :wolf, 3)),
  ])
  expect form(ada, :dunn).reasons.map(reason => reason.weight) == [27, -12, 6, -4]
  expect liking(ada, :dunn) == 17 and form(ada, :hugh).reasons.is_empty()
}

test "good news never lowers an opinion, bad news never raises it, and a repeat adds nothing" (
  earlier: List<(Tale, Tone)>,
  tale: Tale,
  tone: Tone,
) {
  beliefs = earlier.map(((its_tale, its_tone)) => heard(:cora, deed(:dunn, its_tale, its_tone)))
  news = heard(:you, deed(:dunn, tale, tone))
  before = liking(mind_of(:ada, beliefs), :dunn)
  after = liking(mind_of(:ada, beliefs + [news]), :dunn)
  expect if tone > 0 { after >= before } else { after <= before }
  expect liking(mind_of(:ada, beliefs + [news, news]), :dunn) == after
}
