// How the meddler works against a match. They go by their own Mind, and by what each single prizes.
import random { Rng }
import ./calendar
import ./courtship
import ./dice
import ./folk { Person, Virtue }
import ./mind { Mind }
import ./story { Story, Tone }

// Chances in percent: of meddling in a watch when the matchmaker is elsewhere, and then of telling
// a bystander, if none of a pair is within reach. README.md's counts of wins depend on these.
const meddling_chance = 30
const bystander_chance = 30

// How long they leave a slander to work, before they tell the same person another.
const patience = 3 * calendar.watches_per_day

// Somebody whom they'd like to turn against a suitor.
data Mark { who: Person, suitor: Person }

// Whether the story shows that two people are courting, or are betrothed.
fn shows_a_match(told: Story) -> Bool {
  match told.topic {
    :feeling(other) => told.tone >= 2 and told.about.may_marry(other)
    :troth(other) => not told.is_rejection() and told.about.may_marry(other)
    else => false
  }
}

// Each of every pair that they know of, unless they believe that one is married or pledged
// elsewhere.
fn marks_of(meddler: Mind) -> List<Mark> {
  claim every mark in result { mark.who != mark.suitor }

  var marks = List<Mark>()
  for belief in meddler.beliefs {
    invariant every mark in marks { mark.who != mark.suitor }

    if not shows_a_match(belief.story) or meddler.credence(belief) == 0 { continue }
    other = belief.story.other() else continue
    marks.push_unique(Mark { who: other, suitor: belief.story.about })
    marks.push_unique(Mark { who: belief.story.about, suitor: other })
  }

  marks.filter(mark => may_wed(meddler, mark.who, mark.suitor))
}

fn may_wed(meddler: Mind, one: Person, other: Person) -> Bool {
  (courtship.partner_of(meddler, one) else other) == other
    and (courtship.partner_of(meddler, other) else one) == one
    and not meddler.beliefs.any(belief => belief.story.is_wedding() and belief.story.mentions(one))
}

pub data Slander { listener: Person, story: Story }

// `wishes` has the virtue that each single prizes, by their position.
pub fn choose_slander(
  meddler: Mind,
  wishes: [Virtue],
  company: [Person],
  edit rng: Rng,
) -> Slander? {
  // It's an ill deed, and it's told behind the backs of both the matchmaker and its subject.
  claim if result is some(slander) {
    slander.story.topic is :deed(_)
      and slander.story.tone < 0
      and not company.has(:you)
      and company.has(slander.listener)
      and slander.listener != slander.story.about
  }

  if company.has(:you) or not dice.happens(edit rng, meddling_chance) { return none }
  marks = marks_of(meddler)

  // A mild story is seldom put to its subject, so it lasts.
  within_reach = marks.filter(mark => company.has(mark.who) and not is_at_work(meddler, mark))
  if rng.choice(within_reach) is some(mark) {
    told = try rng.choice(untold(meddler, mark.who, mark.suitor, wishes[Int(mark.who)], -1))
    return Slander { listener: mark.who, story: told }
  }

  // A worse one is likelier to be passed on.
  if not dice.happens(edit rng, bystander_chance) { return none }
  mark = try rng.choice(marks)
  bystanders = company.filter(other => other != meddler.who and other != mark.suitor)
  listener = try rng.choice(bystanders)
  told = try rng.choice(untold(meddler, listener, mark.suitor, wishes[Int(mark.who)], -2))
  Slander { listener, story: told }
}

// Whether they have lately made up something of the suitor, and told it to the mark.
fn is_at_work(meddler: Mind, mark: Mark) -> Bool {
  meddler.slanders.any(
    slander => slander.story.about == mark.suitor
      and meddler.age_of(slander) < patience
      and meddler.has_told(slander, mark.who)
  )
}

// The deeds that would show the subject's lack of this virtue, and that they haven't yet told this
// listener.
fn untold(
  meddler: Mind,
  listener: Person,
  subject: Person,
  virtue: Virtue,
  tone: Tone,
) -> List<Story> {
  claim every told in result {
    told.about == subject and told.topic is :deed(_) and told.tone == tone
  }

  deeds = story.tales_of(virtue).map(tale => Story { about: subject, topic: :deed(tale), tone })
  deeds.filter(
    told => not meddler.slanders.any(
      slander => slander.story == told and meddler.has_told(slander, listener)
    )
  )
}
