// Asking a villager what they think of somebody, and the doubts that it brings out.
part of village

fn Village.ask(edit self, villager: Person, subject: Person) {
  // A step toward play's rules: any doubt that she's shown is in the mind of the one she asked.
  claim before Village.note(_, entry) {
    if entry is :doubt(id) { is_doubt_in((old self).mind_of(villager), subject, id) }
  }

  speaker = @mind_of(villager)
  view = opinion.form(speaker, subject)
  @admit(speaker, subject, view.total())
  for reason in view.reasons.first_items(3) {
    @note(:gave_reason(@chronicle.tell(reason.belief.id, :you, :faithful), reason.weight))
  }

  @show_doubts(speaker, subject)
}

// These go in the notebook alone, so she has no story to pass on, and nobody has told one.
fn Village.show_doubts(edit self, speaker: Mind, subject: Person) {
  // Minds and family trees are worked out from the chronicle, so none of them changes.
  claim identical(self, Village { ..old self, notes: @notes })

  if not speaker.who.may_marry(subject) { return }
  if @register.is_married(speaker.who) or @register.is_married(subject) { return }

  doubts = first_tellings(courtship.doubts(speaker, subject, @year()))
  if doubts.is_empty() { return }

  if speaker.shown_trust() >= mind.open_hearted and not @knows_wish_of(speaker.who) {
    @note(:wish(speaker.who, speaker.prizes))
  }

  for doubt in doubts { @note(:doubt(doubt.id)) }
}

fn first_tellings(beliefs: [Belief]) -> List<Belief> {
  claim every first in result { beliefs.has(first) }

  var firsts = List<Belief>()
  for belief in beliefs {
    if not firsts.any(first => first.story == belief.story) { firsts.push(belief) }
  }

  firsts
}
