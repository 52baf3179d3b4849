// Builds minds by hand, for the tests of the modules that decide things.
import ./calendar
import ./folk { Person }
import ./mind { Belief, Mind }
import ./story { Story, Tale, Tone }

pub const today = calendar.year_end

pub fn deed(about: Person, tale: Tale, tone: Tone) -> Story {
  Story { about, topic: :deed(tale), tone }
}

pub fn feeling(about: Person, toward: Person, tone: Tone) -> Story {
  Story { about, topic: :feeling(toward), tone }
}

pub fn troth(about: Person, toward: Person, tone: Tone) -> Story {
  Story { about, topic: :troth(toward), tone }
}

pub fn seen(story: Story, age: Int = 0) -> Belief {
  Belief { id: 0, story, when: today - age, basis: :seen }
}

pub fn heard(teller: Person, story: Story, age: Int = 0) -> Belief {
  Belief { id: 0, story, when: today - age, basis: :heard(teller, true) }
}

pub fn made_up(story: Story, age: Int = 0) -> Belief {
  Belief { id: 0, story, when: today - age, basis: :made_up }
}

// Everybody that this makes prizes courage.
pub fn mind_of(who: Person, take beliefs: List<Belief>) -> Mind {
  Mind.new(who, :courage, today, beliefs)
}
