// Following a story back: what the matchmaker knows that each villager has, which of those
// stories they could have out, and asking who told them.
part of village

// How she knows that they have it. Tracing gives two clues: the one who's asked has `retraced` the
// story for her, and it's `traced` to their teller.
pub table Clue | words: Str | comes_of_tracing: Bool {
  from_them    | "told you" | false
  from_you     | "from you" | false
  retraced     | "told you" | true
  traced       | "traced"   | true
  reason       | "a reason" | false
  doubt        | "a doubt"  | false
}

// A villager's memory that she knows of. `story` has the words that she knows it by, which aren't
// the memory's own if they bent it in telling her.
pub data Lead { id: MemoryId, story: Story, clue: Clue, when: Watch }

// Whether the two would be one row of a menu.
fn Lead.is_like(self, other: Lead) -> Bool { @id == other.id and @story == other.story }

// The stories that her notebook shows this villager to have, the latest first. Each goes by its
// latest clue, except that tracing settles nothing, and so leaves a doubt as it was.
pub fn Village.leads(self, villager: Person) -> List<Lead> {
  latest_of_each(without_traced_doubts(@every_lead_to(villager)))
}

// One for each time that she learned of a story of theirs, the latest first. The next two functions
// rely on that order, and keep it.
fn Village.every_lead_to(self, villager: Person) -> List<Lead> {
  var leads = List<Lead>()
  for note in reverse @notes {
    for lead in @leads_in(note) {
      if @chronicle.memories[lead.id].holder == villager { leads.push(lead) }
    }
  }

  leads
}

// Leaves out what came of tracing a story while it was marked as a doubt.
fn without_traced_doubts(leads: [Lead]) -> List<Lead> {
  var kept = List<Lead>()
  for at, lead in leads {
    is_traced_doubt = lead.clue.comes_of_tracing
      and leads[at..].first_where(
        earlier => earlier.is_like(lead) and not earlier.clue.comes_of_tracing
      )?.clue == :doubt
    if not is_traced_doubt { kept.push(lead) }
  }

  kept
}

fn latest_of_each(leads: [Lead]) -> List<Lead> {
  var latest = List<Lead>()
  for lead in leads {
    if not latest.any(later => later.is_like(lead)) { latest.push(lead) }
  }

  latest
}

// What one note shows of anybody's memories.
fn Village.leads_in(self, note: Note) -> List<Lead> {
  when = note.when
  match note.entry {
    :heard(id) | :overheard(id, _) | :confided(id) | :gave_reason(id, _) =>
      @lead_to_teller(id, :from_them, when)
    :confrontation(id, :owned | :denied) => [@lead_to(id, :from_them, when)]
    :told(id, _, _) => [@lead_to(id, :from_you, when)]
    :traced(id, _) | :unmasked(id, _) =>
      [@lead_to(id, :retraced, when)] + @lead_to_teller(id, :traced, when)
    :doubt(id) => [@lead_to(id, :doubt, when)]
    :proposal(position) => @proposals[position].leads()
    else => []
  }
}

fn Village.lead_to(self, id: MemoryId, clue: Clue, when: Watch) -> Lead {
  Lead { id, story: @chronicle.memories[id].story, clue, when }
}

// The teller's memory, if there was a teller, in the words that its hearer had from them.
fn Village.lead_to_teller(self, id: MemoryId, clue: Clue, when: Watch) -> List<Lead> {
  memory = @chronicle.memories[id]
  parent = memory.parent() else return []
  [Lead { id: parent, story: memory.story, clue, when }]
}

// The doubts come first, so that one which is also a reason is marked as a doubt.
fn Proposal.leads(self) -> List<Lead> {
  var leads = List<Lead>()
  if @answer.verdict is :not_yet(doubts) {
    for doubt in doubts {
      leads.push(Lead { id: doubt.id, story: doubt.story, clue: :doubt, when: @when })
    }
  }

  for (_, view) in @opinions() {
    for reason in view.reasons {
      leads.push(Lead {
        id: reason.belief.id,
        story: reason.belief.story,
        clue: :reason,
        when: @when,
      })
    }
  }

  leads
}

// Those of the leads that this villager could put to somebody who's here. Each has the id of the
// memory that they'd put, which is another telling of it if they no longer go by that one.
pub fn Village.disputes(self, villager: Person) -> List<Lead> {
  asker = @mind_of(villager)
  company = @company().filter(other => other != villager)
  @leads(villager).filter_map(lead => {
    held = @chronicle.memories[lead.id].story
    if held.about != lead.story.about or not company.has(held.about) { return none }
    tellings = asker.beliefs.filter(belief => belief.story == held and asker.is_unsettled(belief))
    telling = try (tellings.first_where(belief => belief.id == lead.id) else tellings.last())
    Lead { ..lead, id: telling.id }
  })
}

// Whether this villager trusts her enough to be questioned.
pub fn Village.objection_to_inquiry(self, villager: Person) -> Objection? {
  if @objection_to_talking(villager) is some(objection) { return objection }
  if @mind_of(villager).trust() < mind.open_hearted { :too_little_trust } else { none }
}

// The answer is read from the chronicle, so it can't be false, and it makes no memory of hers.
// If they made it up, everybody there sees them unmasked.
fn Village.trace(edit self, lead: Lead) {
  // The answer is always written down, and it's an unmasking just if they made the story up.
  claim @notes.get((old @notes).size)?.entry
    == if (old @chronicle).memories[lead.id].source is :slander {
      Entry.unmasked(lead.id, lead.story)
    } else {
      Entry.traced(lead.id, lead.story)
    }

  // Any other answer gives nobody a memory, so she has nothing new to pass on.
  claim (old @chronicle).memories[lead.id].source is :slander or @chronicle == old @chronicle

  memory = @chronicle.memories[lead.id]
  if memory.source is not :slander { return @note(:traced(lead.id, lead.story)) }

  @note(:unmasked(lead.id, lead.story))
  @happen_beside(memory.holder, Story { about: memory.holder, topic: :meddling, tone: -2 })
}
