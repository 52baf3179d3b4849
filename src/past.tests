import ./mind

fn past_of(seed: u64) -> Past {
  var rng = random.new(seed)
  make(edit rng)
}

test "everybody has a well-suited match, with a grudge in the way" (seed: u64) {
  past = past_of(seed)
  for single in folk.singles {
    nature = past.natures[Int(single)]
    beliefs = mind.recall(past.chronicle, single, nature.prizes).beliefs
    expect folk.singles.any(
      other => single.may_marry(other)
        and folk.fit(nature, past.natures[Int(other)]) is :well_suited
        and beliefs.any(belief => belief.story.about == other and belief.is_grudge_of(single))
    )
  }
}

test "last winter ends as the year starts, and secrets are known only to their owners" (seed: u64) {
  chronicle = past_of(seed).chronicle
  expect chronicle.watches.size == calendar.year_start
  secrets = chronicle.memories.filter(memory => memory.when == secret_watch)
  expect secrets.size == 16 and secrets.all(memory => memory.holder == memory.story.about)
  expect chronicle.memories.count(memory => memory.holder is :you) == 8
}
