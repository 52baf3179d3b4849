// Judges a year that has been played by the rulebook, for the tests of several subjects.
import ./calendar { Watch, Year }
import ./chronicle { MemoryId }
import ./courtship
import ./folk { Person }
import ./opinion { Opinion }
import ./rulebook { Head }
import ./village { Proposal, Village }

pub fn head_of(village: Village, villager: Person, now: Watch, size: Size) -> Head {
  Head.at(village.chronicle, villager, village.nature_of(villager).prizes, now, size)
}

// Each reason has the weight and the source that it should, and none is missing or counted twice.
pub fn expect_fair_opinion(head: Head, subject: Person, view: Opinion) {
  expect view.of == subject
  expect view.reasons.map(reason => reason.weight).sorted() == head.weights_for(subject)
  for reason in view.reasons {
    known = head.known.first_where(known => known.id == reason.belief.id) else panic("not theirs")
    expect reason.weight == head.weight(known)
    expect reason.belief.story == known.story and reason.belief.teller() == known.teller
  }
}

// Works out a proposal and its answer again, from what each of them knew as it was made.
fn expect_fair_answer(proposal: Proposal, suitor: Head, asked: Head, year: Year) {
  expect_fair_opinion(suitor, asked.who, proposal.suitors_opinion)
  expect_fair_opinion(asked, suitor.who, proposal.answer.opinion)

  is_wedding = proposal.occasion is :altar
  liking = asked.liking(suitor.who)
  is_enough = liking >= if is_wedding { 10 } else { 22 }
  is_pledged_elsewhere = (asked.partner_of(asked.who) else suitor.who) != suitor.who
  rivals = asked.prospects().filter(other => not is_wedding and asked.liking(other) > liking)
  doubts: List<MemoryId> = if year is :gentle { [] } else { asked.doubts_of(suitor.who) }
  match proposal.answer.verdict {
    :yes =>
      expect is_enough and not is_pledged_elsewhere and rivals.is_empty() and doubts.is_empty()
    :not_yet(held) => {
      expect is_enough and not is_pledged_elsewhere and rivals.is_empty()
      expect not doubts.is_empty() and held.map(doubt => doubt.id) == doubts
    }
    :not_enough => expect not is_enough and not is_pledged_elsewhere
    :promised_to(other) => expect is_pledged_elsewhere and asked.partner_of(asked.who) == other
    :prefers(rival) => {
      expect is_enough and not is_pledged_elsewhere and rivals.has(rival.of)
      expect_fair_opinion(asked, rival.of, rival)
    }
  }

  // The suitor has no doubt either, as they propose or marry.
  if year is :meddled and (not is_wedding or proposal.answer.verdict is :yes) {
    expect suitor.doubts_of(asked.who).is_empty()
  }

  if is_wedding {
    expect suitor.partner_of(suitor.who) == asked.who
    if proposal.answer.verdict is :yes | :not_yet(_) { expect suitor.liking(asked.who) >= 10 }
  } else {
    expect suitor.partner_of(suitor.who) is none and suitor.liking(asked.who) >= 30
    expect suitor.prospects().has(asked.who)
    expect suitor.prospects().all(other => suitor.liking(other) <= suitor.liking(asked.who))
  }
}

// Checks the answers to proposals against the chronicle, without the code that decided them.
fn expect_answers_explained(village: Village) {
  for proposal in village.proposals {
    var total = 0
    for reason in proposal.answer.opinion.reasons {
      memory = village.chronicle.memories[reason.belief.id]
      expect memory.holder == proposal.asked and memory.when <= proposal.when
      expect memory.story == reason.belief.story and memory.story.about == proposal.suitor
      total += reason.weight
    }

    if proposal.answer.verdict is :yes { expect total >= proposal.occasion.needed }
    if proposal.answer.verdict is :not_enough { expect total < proposal.occasion.needed }
    whereabouts = village.chronicle.watches[proposal.when]
    expect whereabouts.place_of(proposal.suitor) == whereabouts.place_of(proposal.asked)
  }

  // Whatever is said of a troth began with a recorded answer.
  troths = village.chronicle.events.filter(event => event.story.topic is :troth(_))
  expect troths.map(event => event.when) == village.proposals.map(proposal => proposal.when)

  // The first memory of that news marks the moment of the answer.
  var unjudged = village.proposals.reversed(), last_event = -1
  for id, memory in village.chronicle.memories {
    :saw(event) = memory.source else continue
    if memory.story.topic is not :troth(_) or event == last_event { continue }
    last_event = event
    proposal = unjudged.pop() else panic("it has no answer")
    expect_fair_answer(
      proposal,
      head_of(village, proposal.suitor, proposal.when, id),
      head_of(village, proposal.asked, proposal.when, id),
      village.year(),
    )
    expect memory.story.mentions(proposal.suitor) and memory.story.mentions(proposal.asked)
    expect (memory.story.tone > 1) == (proposal.answer.verdict is :yes)
    expect (memory.story.tone == 1) == (proposal.answer.verdict is :not_yet(_))
  }

  expect unjudged.is_empty()
}

fn expect_true_register(village: Village) {
  // Each villager's own memory of being promised agrees with the register.
  for single in folk.singles {
    match courtship.partner_of(village.mind_of(single), single) {
      some(partner) =>
        expect village.register.couples.any(couple => couple.has(single) and couple.has(partner))
      none => expect village.register.is_free(single)
    }
  }

  // Only a "not yet" at the last feast leaves a couple unmarried.
  for couple in village.register.couples {
    expect couple.is_married != village.proposals.any(
      proposal => couple.has(proposal.asked)
        and proposal.occasion is :altar
        and proposal.when == calendar.year_end - 1
        and proposal.answer.verdict is :not_yet(_)
    )
  }
}

// A suitor who's put off waits three days.
fn expect_patient_suitors(village: Village) {
  for at, first in village.proposals {
    if first.answer.verdict is not :not_yet(_) { continue }
    for again in village.proposals[at + 1..] {
      if again.occasion is :proposal
          and (again.suitor, again.asked) == (first.suitor, first.asked) {
        expect again.when - first.when >= 9
      }
    }
  }
}

// Judges all of a finished year's courtships.
pub fn expect_fair_courtships(village: Village) {
  expect_answers_explained(village)
  expect_true_register(village)
  expect_patient_suitors(village)
}

// Judges each of a finished year's slanders by what the meddler knew, and each telling by where the
// matchmaker stood. Returns how many mouths each of those tellings was from the meddler.
pub fn expect_fair_slanders(village: Village) -> Set<Int> {
  record = village.chronicle
  var distances = Set<Int>()
  for id, memory in record.memories {
    if memory.source is :slander {
      expect memory.holder == village.revealed_meddler()
      :deed(tale) = memory.story.topic else panic("it isn't a deed")
      head = head_of(village, memory.holder, memory.when, id)
      expect memory.story.tone < 0
        and folk.singles.any(
          other => village.nature_of(other).prizes == tale.virtue
            and head.knows_of_match(memory.story.about, other)
        )
    }

    trail = record.trail(id).map(step => record.memories[step])
    first = trail[trail.size - 1]
    if first.source is not :slander or trail.size == 1 { continue }
    distances.add(trail.size - 1)
    if trail[1].holder == village.revealed_meddler()
        and trail[1].story.about == first.story.about
        and trail[1].story.tone < 0 {
      whereabouts = record.watches[memory.when]
      expect whereabouts.place_of(:you) != whereabouts.place_of(trail[1].holder)
    }
  }

  distances
}
