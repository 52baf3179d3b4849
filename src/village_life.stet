// What the villagers do with a watch, when left to themselves.
part of village

// Chances in each watch, in percent.
const deed_chance = 10
const overhearing_chance = 45

fn Village.live(edit self, villager: Person, edit rng: Rng) {
  if dice.happens(edit rng, deed_chance) {
    @happen_beside(villager, deed_in_character(villager, @nature_of(villager), edit rng))
  }

  if @court(villager, edit rng) { return }
  if villager == @meddler and @meddle(villager, edit rng) { return }

  company = @chronicle.company_of(villager).filter(other => other != villager and other is not :you)
  if company.is_empty() { return }

  // Tongues are looser at a feast.
  rounds_of_talk = if calendar.is_feast(@chronicle.now()) { 2 } else { 1 }
  for _ in 0..rounds_of_talk {
    @converse(villager, dice.one_of(edit rng, company), edit rng)
  }
}

// Returns whether they spent the watch on it.
fn Village.meddle(edit self, meddler: Person, edit rng: Rng) -> Bool {
  // The slander is chosen from their own mind and their company.
  claim before meddling.choose_slander(plotter, _, company, _) {
    plotter == (old self).mind_of(meddler) and company == (old @chronicle).company_of(meddler)
  }

  // It's told as it was made up, behind the backs of its subject and the matchmaker.
  claim before Chronicle.tell(record, parent, listener, bend) {
    bend is :faithful
      and listener is not :you
      and not is_brought_home(record, parent, listener)
      and not is_slander_before_her(record, parent)
  }

  thinker = @mind_of(meddler)
  wishes = folk.singles.map(single => @nature_of(single).prizes)
  slander = meddling.choose_slander(thinker, wishes, @chronicle.company_of(meddler), edit rng)
    else return false
  if @is_old_news(slander.listener, slander.story) { return true }

  // However often they tell it, it's one rumor.
  // allow(slow-guard): it only checks that the meddler is one of the four elders.
  id = thinker.slanders.first_where(earlier => earlier.story == slander.story)?.id
    else @chronicle.slander(meddler, slander.story)
  _ = @chronicle.tell(id, slander.listener, :faithful)
  true
}

fn deed_in_character(doer: Person, nature: Nature, edit rng: Rng) -> Story {
  size: Tone = dice.one_of(edit rng, [1, 1, 1, 2, 2])
  if dice.happens(edit rng, 25) { return dice.deed(edit rng, doer, nature.flaw, -size) }
  gift = dice.one_of(edit rng, nature.gifts)
  dice.deed(edit rng, doer, gift, size)
}

fn Village.converse(edit self, villager: Person, other: Person, edit rng: Rng) {
  proved require other is not :you

  // What they say is chosen from their own mind.
  claim before conduct.choose_talk(speaker, listener, _) {
    speaker == (old self).mind_of(villager) and listener == other
  }

  // They quarrel or pay a compliment just when they chose to, unless it's a retort to their
  // question.
  claim any conduct.choose_talk returned talk {
    talk is :confront(_) or (talk is :remark(_)) == (Village.happen_beside called)
  }

  claim before Village.happen_beside(_, _, told) {
    if last conduct.choose_talk returned :remark(tone) {
      told == Story { about: villager, topic: :feeling(other), tone }
    }
  }

  // Steps toward play's rules.
  claim before Village.note(village, entry) { is_entry_among_villagers(village, entry) }
  claim before Chronicle.tell(record, parent, _, bend) { has_cause_if_bent(record, parent, bend) }
  claim before Chronicle.tell(record, parent, listener, bend) {
    is_telling_among_villagers(record, parent, listener, bend)
  }

  claim before Chronicle.happen(_, _, told, onlookers) {
    told.topic is not :meddling and not is_for_her_ears(onlookers)
  }

  speaker = @mind_of(villager)
  match conduct.choose_talk(speaker, other, edit rng) {
    :confront(hearsay) => @confront(speaker, hearsay)
    :remark(tone) =>
      @happen_beside(villager, Story { about: villager, topic: :feeling(other), tone })
    :gossip => @chat(speaker, other, edit rng)
    :small_talk => {}
  }
}

fn Village.chat(edit self, teller: Mind, listener: Person, edit rng: Rng) {
  proved require @is_mind_now(teller)

  // Steps toward play's rules.
  claim before Chronicle.tell(record, parent, _, _) { not is_slander_before_her(record, parent) }
  claim before Chronicle.tell(record, parent, _, bend) {
    bend is :faithful or is_bent_by(teller, record, parent, bend)
  }

  news = gossip.news_for(teller, listener)
  if news.is_empty() { return }

  belief = dice.one_of(edit rng, news.first_items(4))
  bend = gossip.choose_bend(teller, belief.story, rng.below(100))
  if @retell(belief.id, listener, bend) is none { return }

  if @chronicle.are_together(listener, :you) and dice.happens(edit rng, overhearing_chance) {
    if @retell(belief.id, :you, bend) is some(heard) { @note(:overheard(heard, listener)) }
  }
}

// Whom the teller was talking to, if the matchmaker came by this memory by overhearing them.
pub fn Village.overheard_listener(self, id: MemoryId) -> Person? {
  for note in @notes {
    if note.entry is :overheard(heard, listener) and heard == id { return listener }
  }

  none
}

// Returns the listener's new memory, or none if they cut the teller short because it's old news.
fn Village.retell(edit self, parent: MemoryId, listener: Person, bend: story.Bend) -> MemoryId? {
  proved require @chronicle.memories.get(parent) is some(had) and chronicle.may_bend(had, listener)

  told = @chronicle.memories[parent].story.bent(bend)
  if @is_old_news(listener, told) { return none }
  @chronicle.tell(parent, listener, bend)
}

// Whether they saw or heard just this lately, or have had it denied to them.
fn Village.is_old_news(self, listener: Person, told: Story) -> Bool {
  @chronicle.memories.any(
    memory => memory.holder == listener
      and memory.story == told
      and (memory.denied is not none or @chronicle.now() - memory.when < mind.fading_time)
  )
}
