// Whom a villager courts, when they propose, and how they answer.
import ./calendar { Year }
import ./chronicle { Chronicle }
import ./folk { Person, Virtue }
import ./mind { Belief, Mind }
import ./opinion { Opinion, liking }

// How often a suitor has shown or admitted their feelings before they dare to propose.
const declarations_before_proposing = 2

// How long a suitor who was told "not yet" waits to ask again.
const waiting_time = 3 * calendar.watches_per_day

// Who they believe this person is promised or married to. About others, they may be out of date.
pub fn partner_of(thinker: Mind, person: Person) -> Person? {
  var partner: Person? = none
  for belief in thinker.beliefs {
    other = belief.story.troth_with(person) else continue
    if person == thinker.who and belief.basis is not :seen { continue }
    if thinker.is_from_meddler(belief) { continue }

    if belief.story.is_wedding() { return other }
    if belief.story.is_promise() { partner = other }
    if belief.story.is_jilting() and partner == other { partner = none }
  }

  partner
}

fn was_lately_spurned(suitor: Mind, beloved: Person) -> Bool {
  suitor.beliefs.any(
    belief => belief.story.about == beloved
      and belief.story.is_rejection()
      and belief.is_grudge_of(suitor.who)
      and suitor.age_of(belief) < mind.fading_time
  )
}

// The one that they like best of those who might have them, however little that is.
pub fn favorite(thinker: Mind) -> Person? {
  claim if result is some(other) { thinker.who.may_marry(other) }

  candidates = folk.singles.filter(
    other => thinker.who.may_marry(other)
      and partner_of(thinker, other) is none
      and not was_lately_spurned(thinker, other)
  )
  candidates.max_by(other => liking(thinker, other))
}

// Their partner, or else their favorite if they're smitten.
pub fn sweetheart(thinker: Mind) -> Person? {
  beloved = try (partner_of(thinker, thinker.who) else favorite(thinker))
  if liking(thinker, beloved) >= opinion.smitten { beloved } else { none }
}

// The hearsay that holds them back from marrying this person.
pub fn doubts(hearer: Mind, suitor: Person, year: Year) -> List<Belief> {
  claim result.is_empty() == (year is :gentle or not mind.has_doubt(hearer, suitor))
  claim every doubt in result {
    hearer.beliefs.has(doubt) and mind.is_doubt(hearer, suitor, doubt)
  }

  if year is :gentle { return [] }
  hearer.beliefs.filter(
    belief => belief.story.about == suitor
      and belief.story.tone < 0
      and belief.story.topic is :deed(tale)
      and tale.virtue == hearer.prizes
      and hearer.is_unsettled(belief)
  )
}

fn was_lately_put_off(suitor: Mind, beloved: Person) -> Bool {
  suitor.beliefs.any(
    belief => belief.basis is :seen
      and belief.story.is_not_yet()
      and belief.story.about == beloved
      and belief.story.other() == suitor.who
      and suitor.age_of(belief) < waiting_time
  )
}

pub fn dares_to_propose(suitor: Mind, beloved: Person, year: Year) -> Bool {
  declarations = suitor.beliefs.count(
    belief => belief.basis is :seen
      and belief.story.about == suitor.who
      and belief.story.topic == :feeling(beloved)
      and belief.story.tone >= 2
  )
  partner_of(suitor, suitor.who) is none
    and liking(suitor, beloved) >= opinion.in_love
    and declarations >= declarations_before_proposing
    and not was_lately_put_off(suitor, beloved)
    and doubts(suitor, beloved, year).is_empty()
}

// It takes more to say yes than to stand by it at the altar.
pub table Occasion | needed: Int {
  proposal         | opinion.smitten
  altar            | opinion.warm
}

// The same as NOTES.md gives it, for the claims to judge that table by.
spec fn due_liking(occasion: Occasion) -> Int {
  if occasion is :altar { 10 } else { 22 }
}

pub type Verdict =
  | yes
  | not_enough
  | promised_to(Person)
  | prefers(Opinion)  // Their opinion of a rival.
  | not_yet(doubts: List<Belief>)

pub data Answer { opinion: Opinion, verdict: Verdict }

pub fn answer(asked: Mind, suitor: Person, occasion: Occasion, year: Year) -> Answer {
  // The reasons given are the ones that decided it.
  claim result.opinion == opinion.form(asked, suitor)
  claim match result.verdict {
    :yes => result.opinion.total() >= due_liking(occasion)
      and (partner_of(asked, asked.who) else suitor) == suitor
      and (year is :gentle or not mind.has_doubt(asked, suitor))
    :not_yet(held) => result.opinion.total() >= due_liking(occasion)
      and (partner_of(asked, asked.who) else suitor) == suitor
      and year is :meddled
      and held.size > 0
      and every doubt in held {
        asked.beliefs.has(doubt) and mind.is_doubt(asked, suitor, doubt)
      }
    :not_enough => result.opinion.total() < due_liking(occasion)
    :promised_to(other) => other != suitor and partner_of(asked, asked.who) == other
    :prefers(rival) => rival == opinion.form(asked, rival.of)
      and rival.total() > result.opinion.total()
      and occasion is :proposal
      and asked.who.may_marry(rival.of)
  }

  // Nobody says yes to somebody of whom they believe nothing good.
  claim if result.verdict is :yes {
    any belief in asked.beliefs { belief.story.about == suitor and asked.weigh(belief) > 0 }
  }

  view = opinion.form(asked, suitor)
  if partner_of(asked, asked.who) is some(partner) and partner != suitor {
    return Answer { opinion: view, verdict: :promised_to(partner) }
  }

  if view.total() < occasion.needed { return Answer { opinion: view, verdict: :not_enough } }

  if occasion is :proposal and favorite(asked) is some(other) {
    rival = opinion.form(asked, other)
    if rival.total() > view.total() { return Answer { opinion: view, verdict: :prefers(rival) } }
  }

  held = doubts(asked, suitor, year)
  Answer { opinion: view, verdict: if held.is_empty() { :yes } else { :not_yet(held) } }
}

// Every reason for an answer is a memory of the one who gives it.
pub proof fn reasons_are_their_own(
  record: Chronicle,
  asked: Person,
  prizes: Virtue,
  suitor: Person,
  occasion: Occasion,
  year: Year,
) {
  claim if mind.recall(record, asked, prizes) returns thinker {
    if answer(thinker, suitor, occasion, year) returns given {
      every reason in given.opinion.reasons {
        mind.is_own(record, asked, reason.belief) and reason.belief.story.about == suitor
      }
    }
  }
}
