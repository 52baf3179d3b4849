// Where a villager walks, and whether they court, quarrel or gossip when they get there.
//
// Each choice is made from their Mind, who's with them and the dice, so nothing else can sway it.
import random { Rng }
import ./calendar { Watch, Year }
import ./courtship
import ./dice
import ./folk { Person, Place }
import ./gossip
import ./mind { Belief, Mind }
import ./opinion
import ./story { Story, Tone }

// Chances in percent, in each watch spent near a sweetheart, or in each conversation.
const courting_chance = 50
const quarrel_chance = 12
const compliment_chance = 8
const gossip_chance = 70

// Work in the morning, errands at noon, and the fireside or the tavern in the evening. Those
// who are smitten often walk on the green instead, hoping to meet somebody.
pub fn destination(walker: Mind, watch: Watch, edit rng: Rng) -> Place {
  if calendar.is_feast(watch) { return :green }
  home = walker.who.home
  match calendar.hour(watch) {
    :morning => walker.who.work
    :noon => dice.one_of(edit rng, [Place.well, :well, :well, :mill, :mill, :green, :forge, home])
    :evening if courtship.sweetheart(walker) is not none =>
      dice.one_of(edit rng, [Place.green, :green, :tavern])
    :evening => dice.one_of(edit rng, [home, :tavern])
  }
}

pub type Suit = declare(Person) | propose(Person)

pub fn choose_suit(suitor: Mind, company: [Person], year: Year, edit rng: Rng) -> Suit? {
  // Nobody courts their kin or somebody who isn't there, or while they're promised, or without
  // love.
  claim if result is some(:declare(beloved) | :propose(beloved)) {
    company.has(beloved)
      and suitor.who.may_marry(beloved)
      and courtship.partner_of(suitor, suitor.who) is none
      and opinion.liking(suitor, beloved) >= if result is some(:propose(_)) { 30 } else { 22 }
  }

  // Nobody proposes over a doubt of their own, or within three days of a "not yet".
  claim if result is some(:propose(beloved)) {
    (year is :gentle or not mind.has_doubt(suitor, beloved)) and every belief in suitor.beliefs {
      if belief.basis is :seen
          and belief.story == Story { about: beloved, topic: :troth(suitor.who), tone: 1 } {
        suitor.now - belief.when >= 9
      }
    }
  }

  beloved = try courtship.sweetheart(suitor)
  if not company.has(beloved) { return none }
  if courtship.partner_of(suitor, suitor.who) is not none { return none }
  if not dice.happens(edit rng, courting_chance) { return none }
  if courtship.dares_to_propose(suitor, beloved, year) {
    :propose(beloved)
  } else {
    :declare(beloved)
  }
}

// A remark is a compliment or a quarrel, by its tone.
pub type Talk = confront(hearsay: Belief) | remark(Tone) | gossip | small_talk

pub fn choose_talk(speaker: Mind, other: Person, edit rng: Rng) -> Talk {
  claim if result is :confront(hearsay) {
    speaker.beliefs.has(hearsay) and hearsay.story.about == other
  }

  claim if result is :confront(hearsay) { hearsay.basis is :heard(_, _) }

  // Nobody picks a quarrel without a grudge, or pays a compliment that they don't mean.
  claim if result is :remark(tone) {
    if tone < 0 {
      gossip.fondness(speaker, other) <= -12
    } else {
      opinion.liking(speaker, other) >= 10
    }
  }

  if gossip.fresh_hearsay(speaker, other)
          .max_by(hearsay => (hearsay.story.tone.abs(), hearsay.when))
        is some(hearsay)
      and dice.happens(edit rng, gossip.confronting_chance(hearsay.story)) {
    return :confront(hearsay)
  }

  if gossip.fondness(speaker, other) <= opinion.hostile and dice.happens(edit rng, quarrel_chance) {
    return :remark(dice.one_of(edit rng, [-1, -1, -2]))
  }

  if opinion.liking(speaker, other) >= opinion.warm and dice.happens(edit rng, compliment_chance) {
    return :remark(1)
  }

  if dice.happens(edit rng, gossip_chance) { :gossip } else { :small_talk }
}
