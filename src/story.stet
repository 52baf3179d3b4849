// What can be said of somebody, and the ways that it can change in the telling.
import ./folk { Person, Virtue }

// A family of deeds. Each has three good versions and three ill ones, which phrases.stet words.
pub table Tale | virtue: Virtue {
  rent         | :generosity
  coat         | :generosity
  dowry        | :generosity
  cart         | :industry
  roof         | :industry
  ditch        | :industry
  horse        | :courage
  wolf         | :courage
  fire         | :courage
  peddler      | :kindness
  beast        | :kindness
  granny       | :kindness
  purse        | :honesty
  scales       | :honesty
  fence        | :honesty
}

pub fn tales_of(virtue: Virtue) -> List<Tale> { Tale.all.filter(tale => tale.virtue == virtue) }

pub type Topic =
  | deed(Tale)
  | feeling(toward: Person)
  | troth(toward: Person)  // proposals and weddings
  | lying                  // only ever said of the matchmaker
  | meddling               // only ever said of the meddler, once they're unmasked

// How well a story speaks of its subject, from damning to glowing.
pub type Tone = Int where -3 <= it <= 3 and it != 0

// The tones of the topic `troth`.
pub const jilted = -2
pub const refused = -1
pub const put_off = 1  // "not yet"
pub const promised = 2
pub const married = 3

pub data Story { about: Person, topic: Topic, tone: Tone }

// The second person in the story, if it has one.
pub fn Story.other(self) -> Person? {
  match @topic {
    :feeling(person) | :troth(person) => person
    :deed(_) | :lying | :meddling => none
  }
}

pub fn Story.mentions(self, person: Person) -> Bool { @about == person or @other() == person }

pub fn Story.is_promise(self) -> Bool { @topic is :troth(_) and @tone == promised }

pub fn Story.is_wedding(self) -> Bool { @topic is :troth(_) and @tone == married }

pub fn Story.is_not_yet(self) -> Bool { @topic is :troth(_) and @tone == put_off }

pub fn Story.is_jilting(self) -> Bool { @topic is :troth(_) and @tone == jilted }

// Whether it's a refusal or a jilting.
pub fn Story.is_rejection(self) -> Bool { @topic is :troth(_) and @tone < 0 }

// If it's of a troth between this person and another, either way round, this is the other.
pub fn Story.troth_with(self, person: Person) -> Person? {
  :troth(toward) = @topic else return none
  if toward == person { @about } else if @about == person { toward } else { none }
}

pub type Bend =
  | faithful
  | softened         // by fondness for its subject
  | soured           // by a grudge against its subject
  | darkened         // by a sharp tongue
  | embroidered      // by a tall one
  | muddled(Person)  // by a woolly one, who names the wrong sibling
  | blamed(Person)   // on an enemy, to shield a friend

fn kinder(tone: Tone) -> Tone {
  if tone == -1 { 1 } else { min(tone + 1, 3) }
}

// Spite turns a good deed into the ill one that mirrors it, so a gift comes back as a debt.
fn crueler(tone: Tone) -> Tone {
  if tone > 0 { -tone } else { max(tone - 1, -3) }
}

fn taller(tone: Tone) -> Tone {
  if tone > 0 { min(tone + 1, 3) } else { max(tone - 1, -3) }
}

pub fn Story.bent(self, bend: Bend) -> Story {
  match bend {
    :faithful => self
    :softened => Story { ..self, tone: kinder(@tone) }
    :soured | :darkened => Story { ..self, tone: crueler(@tone) }
    :embroidered => Story { ..self, tone: taller(@tone) }
    :muddled(person) | :blamed(person) => Story { ..self, about: person }
  }
}

test "each bend changes a story in its own way" {
  gift = Story { about: :ada, topic: :deed(:rent), tone: 2 }
  expect gift.bent(:faithful) == gift
  expect gift.bent(:softened).tone == 3 and gift.bent(:embroidered).tone == 3
  expect gift.bent(:soured).tone == -2 and gift.bent(:soured).bent(:darkened).tone == -3
  expect gift.bent(:soured).bent(:softened).bent(:softened).tone == 1
  expect gift.bent(:muddled(:bram)) == Story { ..gift, about: :bram }
}

test "a troth is one kind of news, about either of its two people" {
  promise = Story { about: :ada, topic: :troth(:dunn), tone: promised }
  expect promise.is_promise() and not promise.is_wedding() and not promise.is_rejection()
  expect promise.troth_with(:ada) == :dunn and promise.troth_with(:dunn) == :ada
  expect promise.troth_with(:finn) is none

  // A feeling has the same tones, and is none of these.
  feeling = Story { about: :ada, topic: :feeling(:dunn), tone: each(-2, -1, 1, 2, 3) }
  expect not (feeling.is_promise() or feeling.is_wedding() or feeling.is_not_yet())
  expect not (feeling.is_jilting() or feeling.is_rejection()) and feeling.troth_with(:ada) is none
}
