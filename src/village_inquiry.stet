// Following a story back: what the matchmaker knows that each villager has, asking who told
// them, and getting them to have it out.
part of village

// How she knows that they have it.
pub table Clue | words: Str {
  from_them    | "told you"
  from_you     | "from you"
  traced       | "traced"
  reason       | "a reason"
  doubt        | "a doubt"
}

// A villager's memory that she knows of. `story` has the words that she knows it by, which aren't
// the memory's own if they bent it in telling her.
pub data Lead { id: MemoryId, story: Story, clue: Clue, when: Watch }

// The stories that her notebook shows this villager to have, the latest first. Each goes by its
// latest clue, except that tracing settles nothing, and so leaves a doubt as it was.
pub fn Village.leads(self, villager: Person) -> List<Lead> {
  var leads = List<Lead>()
  for note in @notes {
    for (id, told, clue) in @clues_in(note.entry).reversed() {
      if @chronicle.memories[id].holder != villager { continue }
      if leads.find_where(earlier => earlier.id == id and earlier.story == told) is some(at) {
        if leads[at].clue is :doubt and note.entry is :traced(_, _) { continue }
        _ = leads.remove(at)
      }

      leads.push(Lead { id, story: told, clue, when: note.when })
    }
  }

  leads.reversed()
}

fn Village.clues_in(self, entry: Entry) -> List<(MemoryId, Story, Clue)> {
  memories = @chronicle.memories
  match entry {
    :heard(id) | :overheard(id, _) | :confided(id) | :gave_reason(id, _) => @step_up(id, :from_them)
    :confrontation(id, :owned | :denied) => [(id, memories[id].story, :from_them)]
    :told(id, _, _) => [(id, memories[id].story, :from_you)]
    :traced(id, _) | :unmasked(id, _) =>
      [(id, memories[id].story, Clue.from_them)] + @step_up(id, :traced)
    :doubt(id) => [(id, memories[id].story, :doubt)]
    :proposal(position) => clues_in_proposal(@proposals[position])
    else => []
  }
}

// The teller's memory, in the words that its hearer had from them.
fn Village.step_up(self, id: MemoryId, clue: Clue) -> List<(MemoryId, Story, Clue)> {
  memory = @chronicle.memories[id]
  if memory.parent() is some(parent) { [(parent, memory.story, clue)] } else { [] }
}

fn clues_in_proposal(proposal: Proposal) -> List<(MemoryId, Story, Clue)> {
  var reasons = proposal.answer.opinion.reasons + proposal.suitors_opinion.reasons
  var doubts = List<Belief>()
  match proposal.answer.verdict {
    :prefers(rival) => reasons.extend(rival.reasons)
    :not_yet(held) => doubts.extend(held)
    else => {}
  }

  doubts.map(doubt => (doubt.id, doubt.story, Clue.doubt))
    + reasons.map(reason => (reason.belief.id, reason.belief.story, Clue.reason))
}

// Those of the leads that this villager could put to somebody who's here. Each has the id of the
// memory that they'd put, which is another telling of it if they no longer go by that one.
pub fn Village.disputes(self, villager: Person) -> List<Lead> {
  asker = @mind_of(villager)
  company = @company().filter(other => other != villager)
  @leads(villager).filter_map(lead => {
    held = @chronicle.memories[lead.id].story
    if held.about != lead.story.about or not company.has(held.about) { return none }
    tellings = asker.beliefs.filter(belief => belief.story == held and asker.is_unsettled(belief))
    telling = try (tellings.first_where(belief => belief.id == lead.id) else tellings.last())
    Lead { ..lead, id: telling.id }
  })
}

// Whether this villager trusts her enough to be questioned.
pub fn Village.objection_to_inquiry(self, villager: Person) -> Objection? {
  if @objection_to_talking(villager) is some(objection) { return objection }
  if @mind_of(villager).trust() < mind.open_hearted { :too_little_trust } else { none }
}

// The answer is read from the chronicle, so it can't be false, and it makes no memory of hers.
// If they made it up, everybody there sees them unmasked.
fn Village.trace(edit self, lead: Lead) {
  // The answer is always written down, and it's an unmasking just if they made the story up.
  claim @notes.get((old @notes).size)?.entry
    == if (old @chronicle).memories[lead.id].source is :slander {
      Entry.unmasked(lead.id, lead.story)
    } else {
      Entry.traced(lead.id, lead.story)
    }

  // Any other answer gives nobody a memory, so she has nothing new to pass on.
  claim (old @chronicle).memories[lead.id].source is :slander or @chronicle == old @chronicle
  claim @unnoted_exposures() == (old self).unnoted_exposures()

  memory = @chronicle.memories[lead.id]
  if memory.source is not :slander { return @note(:traced(lead.id, lead.story)) }

  @note(:unmasked(lead.id, lead.story))
  @happen_beside(memory.holder, Story { about: memory.holder, topic: :meddling, tone: -2 })
}

fn Village.have_out(edit self, villager: Person, id: MemoryId) {
  require @chronicle.memories[id].story.about is not :you
  require @chronicle.memories[id].source is :told(_, _)

  asker = @mind_of(villager)
  @confront(
    asker,
    asker.beliefs.first_where(belief => belief.id == id) else panic("it isn't theirs"),
  )
}
