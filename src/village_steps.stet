// Steps in the proof of Village.play's rules, which add no rule of the game.
//
// Once a function claims anything of a call, the prover goes by that and no longer reads its code.
// So a helper that has claims of its own also sums up, in these terms, what play needs to know.
//
// A bend's cause has a step to itself. It calls the game's code, so it's only proved where that
// code returns, and anything that was joined to it would have the same limit.
part of village

// Whether it's a villager's mind in this watch, with nothing but their own memories.
spec fn Village.is_mind_now(self, thinker: Mind) -> Bool {
  thinker.who is not :you
    and thinker.now == @chronicle.now()
    and every belief in thinker.beliefs { mind.is_own(@chronicle, thinker.who, belief) }
}

// What's true of each telling and each entry that comes of the matchmaker's action.
spec fn is_telling_of_her_talk(
  shown: Standing,
  action: Action,
  record: Chronicle,
  parent: MemoryId,
  listener: Person,
  bend: story.Bend,
) -> Bool {
  (not is_brought_home(record, parent, listener) or is_had_out(parent, action))
    and is_trusted_if_secret(shown, record, parent, listener, bend)
    and not is_slander_before_her(record, parent)
}

spec fn is_entry_of_her_talk(
  shown: Standing,
  action: Action,
  village: Village,
  entry: Entry,
) -> Bool {
  (entry is not :confrontation(_, _) or action is :have_out(_, _))
    and is_lie_if_exposed(village, entry)
    and is_trusted_if_wish(shown, entry)
    and is_real_if_doubt(village, entry, action)
}

// And of each that comes of one villager's talk with another.
spec fn is_telling_among_villagers(
  record: Chronicle,
  parent: MemoryId,
  listener: Person,
  bend: story.Bend,
) -> Bool {
  is_chosen_if_confronting(record, parent, listener)
    and not tells_of_self(record, parent, listener, bend)
    and not is_slander_before_her(record, parent)
}

spec fn is_entry_among_villagers(village: Village, entry: Entry) -> Bool {
  entry is not :wish(_, _) | :doubt(_) and is_lie_if_exposed(village, entry)
}
