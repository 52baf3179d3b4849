// What one villager thinks of another, and why.
import ./folk { Person }
import ./mind { Belief, Mind }
import ./story { Story }

// The totals at which a feeling starts to show.
pub const hostile = -12
pub const cool = -6
pub const warm = 10
pub const smitten = 22
pub const in_love = 30

pub data Reason { belief: Belief, weight: Int }

pub data Opinion { of: Person, reasons: List<Reason> }

pub fn Opinion.total(self) -> Int { @reasons.sum(reason => reason.weight) }

// Under each heading only the best story and the worst one count, so repeating a tale doesn't add
// to it, and finding something new to say does.
type Heading =
  | generosity
  | industry
  | courage
  | kindness
  | honesty
  | toward_me
  | toward_others
  | troth

fn heading(told: Story, who: Person) -> Heading {
  match told.topic {
    :deed(tale) => match tale.virtue {
      :generosity => :generosity
      :industry => :industry
      :courage => :courage
      :kindness => :kindness
      :honesty => :honesty
    }
    :lying | :meddling => :honesty
    :feeling(other) => if other == who { :toward_me } else { :toward_others }
    :troth(_) => :troth
  }
}

// Whether the reason is something that they believe about that person, at its proper weight.
pub spec fn is_grounded(thinker: Mind, of: Person, reason: Reason) -> Bool {
  thinker.beliefs.has(reason.belief)
    and reason.belief.story.about == of
    and reason.weight == thinker.weigh(reason.belief)
    and reason.belief.basis is not :made_up
}

// Whether the belief is among the reasons, or else one like it that counts for at least as much.
spec fn is_heeded(thinker: Mind, belief: Belief, reasons: [Reason]) -> Bool {
  candidate = Reason { belief, weight: thinker.weigh(belief) }
  candidate.weight == 0 or any reason in reasons {
    heading(reason.belief.story, thinker.who) == heading(belief.story, thinker.who)
      and (reason.weight > 0) == (candidate.weight > 0)
      and reason.weight.abs() >= candidate.weight.abs()
  }
}

spec fn counts_once(reasons: [Reason], who: Person) -> Bool {
  every under: Heading, is_good: Bool {
    reasons.count(
      reason => heading(reason.belief.story, who) == under and (reason.weight > 0) == is_good
    ) <= 1
  }
}

pub fn form(thinker: Mind, of: Person) -> Opinion {
  claim result.of == of
  claim every reason in result.reasons { is_grounded(thinker, of, reason) }
  claim every belief in thinker.beliefs {
    if belief.story.about == of { is_heeded(thinker, belief, result.reasons) }
  }

  // No heading counts twice on the same side.
  claim counts_once(result.reasons, thinker.who)

  // A promise is a reason only to the one that it was made to, and never once they saw it broken.
  claim every reason in result.reasons {
    if reason.belief.story.topic is :troth(other) and reason.belief.story.tone == 2 {
      other == thinker.who and not mind.is_known_broken(thinker, reason.belief)
    }
  }

  var reasons = List<Reason>()
  for done, belief in thinker.beliefs {
    invariant every reason in reasons { is_grounded(thinker, of, reason) }
    invariant every earlier in thinker.beliefs[..done] {
      if earlier.story.about == of { is_heeded(thinker, earlier, reasons) }
    }

    invariant counts_once(reasons, thinker.who)

    if belief.story.about != of { continue }
    reason = Reason { belief, weight: thinker.weigh(belief) }
    if reason.weight == 0 { continue }

    match reasons.find_where(rival => competes(rival, reason, thinker.who)) {
      some(at) => if reason.weight.abs() >= reasons[at].weight.abs() { reasons[at] = reason }
      none => reasons.push(reason)
    }
  }

  reasons.sort_by(reason => -reason.weight.abs())
  Opinion { of, reasons }
}

fn competes(one: Reason, other: Reason, who: Person) -> Bool {
  (one.weight > 0) == (other.weight > 0)
    and heading(one.belief.story, who) == heading(other.belief.story, who)
}

pub fn liking(thinker: Mind, of: Person) -> Int { form(thinker, of).total() }

pub fn describe(who: Person, of: Person, total: Int) -> Str {
  if total >= smitten and not who.may_marry(of) { return "devoted" }
  if total >= in_love { return "in love" }
  if total >= smitten { return "smitten" }
  if total >= warm { return "warm" }
  if total > cool { return "indifferent" }
  if total > hostile { "cool" } else { "hostile" }
}
