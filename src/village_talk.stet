// What the matchmaker can do with a watch.
part of village

pub type Action =
  | wait
  | listen(Person)
  | ask(Person, about: Person)
  | pass_on(Person, MemoryId)
  | lie(Person, Story)
  | trace(Person, Lead)
  | have_out(Person, MemoryId)

pub type Objection =
  | year_is_over
  | not_here
  | no_trust
  | about_themselves
  | not_her_memory
  | too_little_trust
  | not_on_offer

pub fn Village.objection(self, action: Action) -> Objection? {
  if @is_over() { return :year_is_over }
  match action {
    :wait => none
    :listen(villager) => @objection_to_talking(villager)
    :ask(villager, subject) => @objection_to_subject(villager, subject)
    :lie(villager, told) => @objection_to_subject(villager, told.about)
    :pass_on(villager, id) => {
      memory = @chronicle.memories.get(id) else return :not_her_memory
      if memory.holder is not :you { return :not_her_memory }
      @objection_to_subject(villager, memory.story.about)
    }
    :trace(villager, lead) => @objection_to_inquiry(villager)
      else if @leads(villager).has(lead) { none } else { :not_on_offer }
    :have_out(villager, id) => @objection_to_inquiry(villager)
      else if @disputes(villager).any(lead => lead.id == id) { none } else { :not_on_offer }
  }
}

fn Village.objection_to_talking(self, villager: Person) -> Objection? {
  if not @company().has(villager) { return :not_here }
  if @mind_of(villager).trust() == 0 { :no_trust } else { none }
}

fn Village.objection_to_subject(self, villager: Person, subject: Person) -> Objection? {
  if subject == villager { :about_themselves } else { @objection_to_talking(villager) }
}

fn Village.talk(edit self, action: Action, edit rng: Rng) {
  proved require match action {
    :ask(villager, subject) => villager != subject
    :lie(villager, told) => villager != told.about
    :pass_on(villager, id) =>
      not is_brought_home(@chronicle, id, villager) and @chronicle.memories.get(id)?.holder == :you
    :wait | :listen(_) | :trace(_, _) | :have_out(_, _) => true
  }

  // The watch has begun, so the screen showed the one before.
  spec shown = Standing { memories: (old @chronicle).memories, watch: (old @chronicle).now() - 1 }

  // Nothing that she says gets a show of feeling, private or public, from anybody who distrusts
  // her. Only a confrontation or an unmasking can make a scene, and that's in full view.
  claim before Chronicle.happen(_, _, told, onlookers) {
    if action is :trace(_, _) | :have_out(_, _) {
      not is_for_her_ears(onlookers)
    } else {
      shown.trust_of(told.about) >= 2
    }
  }

  // Steps toward play's rules.
  claim before Chronicle.happen(record, _, told, _) { is_traced_if_unmasked(record, told, action) }
  claim before Village.note(village, entry) { is_entry_of_her_talk(shown, action, village, entry) }
  claim before Chronicle.tell(record, parent, _, bend) { has_cause_if_bent(record, parent, bend) }
  claim before Chronicle.tell(record, parent, listener, bend) {
    is_telling_of_her_talk(shown, action, record, parent, listener, bend)
  }

  match action {
    :wait => {}
    :listen(villager) => @listen(villager, edit rng)
    :ask(villager, subject) => @ask(villager, subject)
    :pass_on(villager, id) => @pass_on(villager, id)
    :lie(villager, told) => @pass_on(villager, @chronicle.invent(told))
    :trace(_, lead) => @trace(lead)
    :have_out(villager, id) => @have_out(villager, id)
  }
}

fn Village.listen(edit self, villager: Person, edit rng: Rng) {
  // A step toward talk's rule: all that can happen is that somebody who trusts her confesses.
  spec shown = Standing { memories: (old @chronicle).memories, watch: (old @chronicle).now() - 1 }
  claim before Chronicle.happen(_, _, told, _) {
    told.topic is :feeling(_) and shown.trust_of(told.about) >= 2
  }

  notes_before = @notes.size
  speaker = @mind_of(villager)
  if villager.is_young() and speaker.shown_trust() >= mind.open_hearted { @confide(speaker) }

  var tales_left = if villager.is_young() { 2 } else { 4 }
  for belief in gossip.news_for(speaker, :you) {
    if tales_left == 0 { break }
    bend = gossip.choose_bend(speaker, belief.story, rng.below(100))
    heard = @retell(belief.id, :you, bend) else continue
    @note(:heard(heard))
    tales_left -= 1
  }

  if @notes.size == notes_before { @note(:no_news(villager)) }
}

// The first heart-to-heart gives their wish, and each later one a secret, while they have any.
fn Village.confide(edit self, speaker: Mind) {
  if not @knows_wish_of(speaker.who) {
    @note(:wish(speaker.who, speaker.prizes))
  } else if speaker.shown_trust() == mind.full_credence and untold_secret(speaker) is some(secret) {
    @note(:confided(@chronicle.tell(secret, :you, :faithful)))
  }

  beloved = courtship.partner_of(speaker, speaker.who) else courtship.favorite(speaker) else return
  liking = opinion.liking(speaker, beloved)
  if liking >= opinion.warm { @admit(speaker, beloved, liking) }
}

pub fn Village.knows_wish_of(self, villager: Person) -> Bool {
  @notes.any(note => note.entry is :wish(who, _) and who == villager)
}

fn untold_secret(speaker: Mind) -> MemoryId? {
  speaker.beliefs.first_where(
    belief => belief.when == past.secret_watch and not speaker.has_told(belief, :you)
  )?.id
}

// Any feeling shows. A strong one that's confessed becomes a true story, which the matchmaker can
// carry.
fn Village.admit(edit self, speaker: Mind, subject: Person, liking: Int) {
  @note(:opinion(speaker.who, subject, liking))
  if speaker.shown_trust() < mind.open_hearted { return }
  tone = tone_of_feeling(liking, speaker.who.may_marry(subject)) else return
  told = Story { about: speaker.who, topic: :feeling(subject), tone }
  if @is_old_news(:you, told) { return }
  @chronicle.happen(@chronicle.place_of(speaker.who), told, [speaker.who, :you])
  @note(:admitted(@chronicle.memories.size - 1))
}

fn tone_of_feeling(liking: Int, may_marry: Bool) -> Tone? {
  if may_marry and liking >= opinion.in_love { return 3 }
  if may_marry and liking >= opinion.smitten { return 2 }
  if liking >= opinion.warm { return 1 }
  if liking <= opinion.hostile { -1 } else { none }
}

fn Village.pass_on(edit self, listener: Person, id: MemoryId) {
  subject = @chronicle.memories[id].story.about
  before = opinion.liking(@mind_of(listener), subject)
  heard = @chronicle.tell(id, listener, :faithful)
  @note(:told(heard, before, opinion.liking(@mind_of(listener), subject)))
}

// Praise is a good deed that's no secret. Anything ill, private or tender is a secret.
pub type Kind = praise | secret

// What the matchmaker could truthfully pass on about somebody, the strongest first. Where she has
// had one story twice, it's the time that she saw it for herself, or else the latest.
pub fn Village.stock(self, subject: Person, kind: Kind) -> List<MemoryId> {
  var by_story = Map<Story, MemoryId>()
  for id, memory in @chronicle.memories {
    if memory.holder is not :you or memory.story.about != subject { continue }
    if memory.source is :invented or memory.story.topic is :troth(_) { continue }
    if by_story.get(memory.story) is some(earlier)
        and @chronicle.memories[earlier].source is :saw(_) {
      continue
    }

    by_story[memory.story] = id
  }

  ids = by_story.values().filter(id => @kind_of(id) == kind)
  ids.sorted_by(id => (-@chronicle.memories[id].story.tone.abs(), -id))
}

fn Village.kind_of(self, id: MemoryId) -> Kind {
  belief = mind.belief_in(@chronicle, id)
  is_good_deed = belief.story.topic is :deed(_) and belief.story.tone > 0
  if is_good_deed and belief.teller() != belief.story.about { :praise } else { :secret }
}
