// The state of a game, and the passing of time.
part village_asking
part village_confronting
part village_courting
part village_inquiry
part village_life
part village_rules
part village_steps
part village_talk

import bytes { Bytes }
import random { Rng }
import ./calendar { Watch, Year }
import ./chronicle { Chronicle, Memory, MemoryId }
import ./conduct
import ./courtship { Answer, Occasion }
import ./dice
import ./folk { Nature, Person, Place, Whereabouts }
import ./gossip
import ./meddling
import ./mind { Belief, Mind }
import ./notebook { Entry, Note, Outcome }
import ./opinion { Opinion }
import ./past
import ./register { Register }
import ./story { Story, Tone }

pub type Village {
  // Each watch draws its luck from this, so there's no other random state to save.
  pub readonly seed: u64,
  natures: List<Nature>,
  pub readonly chronicle: Chronicle,
  // For the watch that's about to be played. The matchmaker can still change hers.
  pub readonly whereabouts: Whereabouts,
  pub readonly register: Register = Register.new(),
  pub readonly proposals: List<Proposal> = [],
  // The earliest first.
  pub readonly notes: List<Note> = [],
  // None in a gentle year, as every year was that was saved without this.
  meddler: Person? = none,
}
  // The diary says that she's caught just as often as it happens. The two exceptions write whatever
  // entry they're given, so it's up to their callers.
  claim every method except [note, note_if_present] {
    @unnoted_exposures() == (old self).unnoted_exposures()
  }

pub Village is Bytes { is_saved = true }

pub fn Village.new(seed: u64, year: Year) -> Village {
  claim result.year() == year

  var rng = random.stream(seed, 0)
  past.Past { natures, chronicle } = past.make(edit rng)
  var village = Village { seed, natures, chronicle, whereabouts: Whereabouts.at_home() }
  if year is :meddled { village.meddler = meddler_of(seed) }
  village.note_sights(0)
  village.walk_to(Person.you.work)
  village.plan_rounds(edit rng)
  village
}

// This has dice of its own, so that a village is otherwise the same in both kinds of year.
fn meddler_of(seed: u64) -> Person {
  var rng = random.stream(seed, 1)
  dice.one_of(edit rng, folk.elders)
}

pub fn Village.year(self) -> Year {
  if @meddler is none { :gentle } else { :meddled }
}

// No other module can tell who it is until the year is over.
pub fn Village.revealed_meddler(self) -> Person? {
  if @is_over() { @meddler } else { none }
}

// The watch that's about to be played.
pub fn Village.now(self) -> Watch { @chronicle.watches.size }

pub fn Village.is_over(self) -> Bool { @now() == calendar.year_end }

pub fn Village.nature_of(self, villager: Person) -> Nature { @natures[Int(villager)] }

pub fn Village.mind_of(self, villager: Person) -> Mind {
  require villager is not :you
  claim result == mind.recall(@chronicle, villager, @natures[Int(villager)].prizes)

  mind.recall(@chronicle, villager, @nature_of(villager).prizes)
}

// Where the matchmaker is.
pub fn Village.here(self) -> Place { @whereabouts.place_of(:you) }

// The villagers who are with her.
pub fn Village.company(self) -> List<Person> {
  @whereabouts.people_at(@here()).filter(person => person is not :you)
}

// The village is small, so this takes no time.
pub fn Village.walk_to(edit self, place: Place) {
  claim every villager in folk.villagers {
    @whereabouts.place_of(villager) == (old @whereabouts).place_of(villager)
  }

  @whereabouts.move(:you, place)
}

// Plays one watch, in which the matchmaker has the first word.
//
// Its claims are the rules of a whole watch, by subject. village_rules.stet defines their terms.
pub fn Village.play(edit self, action: Action) {
  require @objection(action) is none

  // Rounds. The watch is played where everybody had gone, and they all choose afresh for the next.
  claim before Chronicle.begin_watch(_, whereabouts) { whereabouts == old @whereabouts }
  claim @is_over() or have_all_chosen(@whereabouts)

  // Gossip. Every bend has a cause, and only a confrontation brings a story to its own subject.
  claim before Chronicle.tell(record, parent, _, bend) { has_cause_if_bent(record, parent, bend) }
  claim before Chronicle.tell(record, parent, listener, _) {
    is_chosen_if_confronting(record, parent, listener) or is_had_out(parent, action)
  }

  // Lies. She makes up only what she chose to, and is caught just when one of those is denied.
  claim before Chronicle.invent(_, told) { action is :lie(_, chosen) and chosen == told }
  claim before Village.note(village, entry) { is_lie_if_exposed(village, entry) }
  claim before Chronicle.deny(record, id) { is_exposed_if_lie(record, id) }

  // Trust. A secret, a confession and a wish each take the trust that the screen showed.
  spec shown = Standing { memories: (old @chronicle).memories, watch: (old @chronicle).now() }
  claim before Chronicle.tell(record, parent, listener, bend) {
    is_trusted_if_secret(shown, record, parent, listener, bend)
  }

  claim before Chronicle.happen(_, _, told, onlookers) {
    is_trusted_if_confession(shown, told, onlookers)
  }

  claim before Village.note(_, entry) { is_trusted_if_wish(shown, entry) }

  // Doubts. She's shown one only as she asks, and this villager has it of that person.
  claim before Village.note(village, entry) { is_real_if_doubt(village, entry, action) }

  // The meddler. Only they slander, never before her, and only tracing a slander unmasks them.
  claim @meddler == old @meddler
  claim before Chronicle.slander(_, teller, _) { teller == old @meddler }
  claim before Chronicle.tell(record, parent, _, _) { not is_slander_before_her(record, parent) }
  claim before Chronicle.happen(record, _, told, _) { is_traced_if_unmasked(record, told, action) }

  // Troths. A promise takes a yes, a wedding takes two at the altar, and a jilting a no there.
  claim before Register.betroth(_, suitor, asked) { said_yes(asked, suitor, :proposal) }
  claim before Register.marry(book, person) { have_vowed(book, person) }
  claim before Register.break_off(_, person) { was_refused_at_altar(person) }

  var rng = random.stream(@seed, @now())
  @chronicle.begin_watch(@whereabouts)
  @talk(action, edit rng)
  for villager in rng.sample(folk.villagers, folk.villagers.size) { @live(villager, edit rng) }
  if calendar.is_feast(@chronicle.now()) { @hold_weddings() }
  if not @is_over() { @plan_rounds(edit rng) }
}

fn Village.plan_rounds(edit self, edit rng: Rng) {
  // Each villager goes where their own mind took them.
  claim every villager in folk.villagers {
    any conduct.destination(walker, _, _) returned place {
      walker.who == villager
        and walker == (old self).mind_of(villager)
        and @whereabouts.place_of(villager) == place
    }
  }

  for villager in folk.villagers {
    @whereabouts.move(villager, conduct.destination(@mind_of(villager), @now(), edit rng))
  }

  if calendar.is_feast(@now()) { @walk_to(:green) }
}

fn Village.note(edit self, take entry: Entry) {
  @notes.push(Note { when: @chronicle.now(), entry })
}

// Notes whatever the matchmaker saw among the memories from `first` on.
fn Village.note_sights(edit self, first: MemoryId) {
  for id in first..@chronicle.memories.size {
    memory = @chronicle.memories[id]
    if memory.holder is :you { @notes.push(Note { when: memory.when, entry: :saw(id) }) }
  }
}

// Something happens where this person is, in full view.
fn Village.happen_beside(edit self, person: Person, told: Story) {
  proved require told.about == person and told.topic is not :lying
  proved require if told.topic is :meddling {
    @chronicle.memories.any(memory => memory.source is :slander and memory.holder == person)
  }

  first = @chronicle.memories.size
  @chronicle.happen(@chronicle.place_of(person), told, Person.all)
  @note_sights(first)
}
