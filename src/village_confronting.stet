// Asking the subject of a story whether it's true. A villager may choose to, or the matchmaker may
// get them to have it out.
part of village

fn Village.confront(edit self, asker: Mind, hearsay: Belief) {
  proved require @is_mind_now(asker) and asker.beliefs.has(hearsay)
  proved require hearsay.basis is :heard(_, _) and hearsay.story.about is not :you

  // A step toward play's rules.
  claim before Village.note(village, entry) { is_entry_among_villagers(village, entry) }

  subject = hearsay.story.about
  is_owned = gossip.owns_up(@mind_of(subject), hearsay.story)
  _ = @chronicle.tell(hearsay.id, subject, :faithful)
  if is_owned {
    @note_if_present(subject, :confrontation(hearsay.id, :owned))
    if hearsay.story.tone < 0 { @retort(subject, asker.who) }
  } else if sworn_telling(asker, hearsay.story) is some(lie) {
    @expose(asker, lie)
  } else {
    @note_if_present(subject, :confrontation(hearsay.id, :denied))
    @deny(asker, hearsay.story)
  }
}

// The matchmaker's own word for this story, if they have it. Somebody else may have told them
// since.
fn sworn_telling(asker: Mind, told: Story) -> Belief? {
  asker.beliefs.first_where(
    belief => belief.story == told and belief.basis is :heard(:you, true) and not belief.is_denied
  )
}

fn Village.note_if_present(edit self, subject: Person, take entry: Entry) {
  if @chronicle.are_together(subject, :you) { @note(entry) }
}

// Nobody likes to be reminded of an ill deed.
fn Village.retort(edit self, subject: Person, asker: Person) {
  @happen_beside(subject, Story { about: subject, topic: :feeling(asker), tone: -1 })
}

// The asker stops believing the story, however many times they've heard it.
fn Village.deny(edit self, asker: Mind, told: Story) {
  for belief in asker.beliefs {
    if belief.story == told and belief.basis is not :seen and not belief.is_denied {
      @chronicle.deny(belief.id)
    }
  }
}

// Her lie is denied, and she's caught before everybody there, whether she's there herself or not.
fn Village.expose(edit self, asker: Mind, lie: Belief) {
  proved require came_of_a_lie(@chronicle, lie.id)

  @note(:confrontation(lie.id, :exposed))
  @chronicle.happen(
    @chronicle.place_of(lie.story.about),
    Story { about: :you, topic: :lying, tone: -2 },
    folk.villagers,
  )
  @deny(asker, lie.story)
}

pub fn Village.times_caught(self) -> Size {
  @chronicle.events.count(event => event.story.topic is :lying)
}

fn Village.have_out(edit self, villager: Person, id: MemoryId) {
  require @chronicle.memories[id].story.about is not :you
  require @chronicle.memories[id].source is :told(_, _)

  asker = @mind_of(villager)
  @confront(
    asker,
    asker.beliefs.first_where(belief => belief.id == id) else panic("it isn't theirs"),
  )
}
