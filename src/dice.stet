// The few kinds of luck that the village needs.
import random { Rng }
import ./folk { Person, Virtue }
import ./story { Story, Tone }

pub fn happens(edit rng: Rng, percent: Int) -> Bool { rng.below(100) < percent }

pub fn one_of<T: Copy>(edit rng: Rng, choices: [T]) -> T {
  require choices.size > 0

  choices[rng.below(choices.size)]
}

// Any deed that shows this virtue, or the lack of it.
pub fn deed(edit rng: Rng, doer: Person, virtue: Virtue, tone: Tone) -> Story {
  Story { about: doer, topic: :deed(one_of(edit rng, story.tales_of(virtue))), tone }
}
