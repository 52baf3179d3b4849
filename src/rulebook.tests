// The rules of NOTES.md on trust, weights and answers, worked out slowly from the chronicle.
//
// Tests judge the game by this, so it must use nothing from mind, opinion, gossip or courtship, not
// even their constants.
import ./calendar { Watch }
import ./chronicle { Chronicle, MemoryId }
import ./folk { Person, Virtue }
import ./story { Story }

const nine_days = 27

// `teller` is none if they saw it, or made it up.
pub data Known {
  id: MemoryId,
  story: Story,
  age: Int,
  teller: Person?,
  is_denied: Bool,
  is_made_up: Bool,
  // Whether they have put this very telling to its subject.
  is_put: Bool,
}

// All that a villager had to go on at one moment.
pub data Head { who: Person, prizes: Virtue, known: List<Known> }

// Their head in the watch `now`, when the chronicle had just `size` memories.
pub fn Head.at(record: Chronicle, who: Person, prizes: Virtue, now: Watch, size: Size) -> Head {
  var known = List<Known>(), put = Set<MemoryId>()
  for memory in record.memories[..size] {
    if memory.source is :told(parent, _) and record.memories[parent].story.about == memory.holder {
      put.add(parent)
    }
  }

  for id, memory in record.memories[..size] {
    if memory.holder != who { continue }
    teller: Person? = if memory.source is :told(parent, _) {
      record.memories[parent].holder
    } else {
      none
    }

    is_denied =
      memory.denied is some(when) and (when < now or (when == now and denial_of(record, id) < size))
    is_made_up = memory.source is :slander
    known.push(Known {
      id,
      story: memory.story,
      age: now - memory.when,
      teller,
      is_denied,
      is_made_up,
      is_put: put.has(id),
    })
  }

  Head { who, prizes, known }
}

// The telling at which a memory was denied, which is when its holder last put it to its subject.
fn denial_of(record: Chronicle, id: MemoryId) -> MemoryId {
  denied = record.memories[id]
  record.memories.find_last_where(
    memory => memory.when == denied.denied
      and memory.holder == denied.story.about
      and memory.source is :told(parent, _)
      and record.memories[parent].holder == denied.holder
      and record.memories[parent].story == denied.story
  ) else panic("it was denied, but nobody asked")
}

fn Head.unmaskings_of(self, teller: Person?) -> List<Known> {
  @known.filter(
    known => known.story.topic is :meddling
      and known.story.tone <= -2
      and known.story.about == teller
      and teller != :you
  )
}

fn Head.gives_no_credit_to(self, teller: Person?) -> Bool {
  @unmaskings_of(teller).any(known => known.teller is none or known.age < nine_days)
}

pub fn Head.trust(self) -> Int {
  scandals = @known.filter(known => known.story.topic is :lying and known.story.tone <= -2)
  sights = scandals.filter(known => known.teller is none)
  lost = sights.size + sights.count(known => known.age < nine_days)
  has_news = scandals.any(
    talk => talk.teller is not none
      and talk.age < nine_days
      and not @unmaskings_of(talk.teller)
        .any(news => news.id < talk.id and (news.teller is none or news.age < talk.age + nine_days))
      and sights.all(sight => sight.age >= talk.age + nine_days)
  )
  max(3 - lost - if has_news { 1 } else { 0 }, 0)
}

fn Head.is_wrong_to_face(self, known: Known) -> Bool {
  known.teller is none
    and known.story.tone < 0
    and (known.story.topic == :feeling(@who) or known.story.topic == :troth(@who))
}

fn Head.faith_in(self, teller: Person) -> Int {
  if teller is :you { return @trust() }
  if @gives_no_credit_to(teller) { return 0 }
  if @known.any(known => known.story.about == teller and @is_wrong_to_face(known)) { return 1 }
  if teller.home == @who.home { 3 } else { 2 }
}

fn Head.is_echo_of_own_slander(self, known: Known) -> Bool {
  known.teller is not none
    and known.story.tone < 0
    and @known.any(
      own => own.is_made_up and Story { ..own.story, tone: known.story.tone } == known.story
    )
}

pub fn Head.firmness(self, known: Known) -> Int {
  if known.is_denied or known.is_made_up or @is_echo_of_own_slander(known) { return 0 }
  if @is_wrong_to_face(known) { return 3 }
  lost = known.age / nine_days
  if known.teller is some(teller) { max(@faith_in(teller) - lost, 0) } else { max(3 - lost, 1) }
}

pub fn Head.could_wed(self, other: Person) -> Bool {
  Int(@who) < 8 and Int(other) < 8 and other.home != @who.home
}

fn Head.care(self, told: Story) -> Int {
  match told.topic {
    :deed(tale) if tale.virtue == @prizes => 3
    :troth(_) if told.tone == 1 => 0
    :feeling(other) | :troth(other) if other == @who => 2
    :lying => 2
    :deed(_) => 1
    :troth(_) if told.tone == -2 => 1
    :feeling(other) if told.tone < 0 and other.home == @who.home => 1
    :feeling(_) if told.tone >= 2 and @could_wed(told.about) => -1
    else => 0
  }
}

// Whether it's a promise of their own that they have since seen end in a jilting. They'd have seen
// a new one for themselves, so talk of one is out of date whenever it comes.
fn Head.is_void(self, promise: Known) -> Bool {
  if promise.story.topic != :troth(@who) or promise.story.tone != 2 { return false }
  @known.any(
    known => known.teller is none
      and known.story.topic is :troth(_)
      and known.story.tone == -2
      and known.story.mentions(@who)
      and known.story.mentions(promise.story.about)
      and (known.id > promise.id or promise.teller is not none)
  )
}

pub fn Head.weight(self, known: Known) -> Int {
  if @is_void(known) { return 0 }
  known.story.tone * @care(known.story) * @firmness(known)
}

fn Head.heading(self, told: Story) -> Text {
  match told.topic {
    :deed(tale) => tale.virtue.name
    :lying | :meddling => "honesty"
    :feeling(other) => if other == @who { "toward me" } else { "toward others" }
    :troth(_) => "troth"
  }
}

// The best and the worst under each heading, in rising order.
pub fn Head.weights_for(self, subject: Person) -> List<Int> {
  var extremes = Map<Text, (Int, Int)>()
  for known in @known {
    if known.story.about != subject { continue }
    edit range = extremes.get_or_insert(@heading(known.story), (0, 0))
    weight = @weight(known)
    range = (min(range.0, weight), max(range.1, weight))
  }

  extremes.values().flat_map(range => [range.0, range.1]).filter(weight => weight != 0).sorted()
}

pub fn Head.liking(self, subject: Person) -> Int { @weights_for(subject).sum() }

// Kin start out warm.
pub fn Head.fondness(self, subject: Person) -> Int {
  @liking(subject) + if subject.home == @who.home { 10 } else { 0 }
}

// Whom they believe this person is pledged to. Of their own troth, they believe only their eyes.
pub fn Head.partner_of(self, person: Person) -> Person? {
  var pledges = List<(Person, Int)>()
  for known in @known {
    if person == @who and known.teller is not none { continue }
    :troth(other) = known.story.topic else continue
    if @gives_no_credit_to(known.teller) { continue }
    if known.story.about == person { pledges.push((other, known.story.tone)) }
    if other == person { pledges.push((known.story.about, known.story.tone)) }
  }

  if pledges.first_where(pledge => pledge.1 == 3) is some(wedding) { return wedding.0 }
  promise = try pledges.find_last_where(pledge => pledge.1 == 2)
  partner = pledges[promise].0
  if pledges[promise..].has((partner, -2)) { none } else { partner }
}

// Those that they could marry, believe to be free, and haven't lately been refused or jilted by.
pub fn Head.prospects(self) -> List<Person> {
  Person.all.filter(
    other => @could_wed(other)
      and @partner_of(other) is none
      and not @known.any(
        known => known.story.about == other
          and known.story.topic is :troth(_)
          and @is_wrong_to_face(known)
          and known.age < nine_days
      )
  )
}

// Whether they have reason to believe that these two are courting, or betrothed.
pub fn Head.knows_of_match(self, one: Person, other: Person) -> Bool {
  one != other
    and @known.any(
      known => known.story.mentions(one)
        and known.story.mentions(other)
        and known.story.tone >= (if known.story.topic is :feeling(_) { 2 } else { 1 })
        and @firmness(known) > 0
    )
}

// Hearsay of deeds or feelings that they still believe, and haven't put to its subject.
pub fn Head.unsettled(self) -> List<Known> {
  answered = @known.filter(known => known.is_put and not known.is_denied).map(known => known.story)
  @known.filter(
    known => known.teller is not none
      and known.story.topic is :deed(_) | :feeling(_)
      and @firmness(known) > 0
      and not answered.has(known.story)
  )
}

pub fn Head.doubts_of(self, suitor: Person) -> List<MemoryId> {
  @unsettled()
    .filter(
      known => known.story.about == suitor
        and known.story.tone < 0
        and known.story.topic is :deed(tale)
        and tale.virtue == @prizes
    )
    .map(known => known.id)
}
