// Deals out the villagers' natures, and plays last winter, which leaves them their secrets and
// grudges. Those are ordinary memories of real scenes, so they can be traced like any others.
import random { Rng }
import ./calendar
import ./chronicle { Chronicle }
import ./dice
import ./folk { Nature, Person, Place, Virtue, Whereabouts }
import ./story { Story, Tone }

// What the young did in this watch, nobody else saw.
pub const secret_watch = 0

// `natures` go by each villager's position.
pub data Past { natures: List<Nature>, chronicle: Chronicle }

// A watch in which these people meet, and everybody else stays at home.
type Scene { place: Place, cast: List<Person>, stories: List<Story> }
  claim every told in @stories {
    @cast.has(told.about) and told.topic is not :lying | :meddling
  }

pub fn make(edit rng: Rng) -> Past {
  couples = pair_off(edit rng)
  natures = deal_natures(edit rng, couples)

  var scenes = List<Scene>()

  // The very people who would suit each other have fallen out.
  for (one, other) in couples { scenes.push(quarrel(edit rng, one, other)) }

  for elder in folk.elders {
    strangers = folk.singles.filter(single => not single.is_kin(elder))
    for single in rng.sample(strangers, 2) { scenes.push(quarrel(edit rng, single, elder)) }
  }

  // The matchmaker starts with one true thing to say of each, and the elders with some gossip.
  for single in folk.singles {
    scenes.push(sighting(edit rng, single, natures[Int(single)].gifts[0], 2, :you))
  }

  for single in folk.singles {
    nature = natures[Int(single)]
    elder = dice.one_of(edit rng, folk.elders)
    scenes.push(
      if dice.happens(edit rng, 50) {
        sighting(edit rng, single, nature.gifts[1], 1, elder)
      } else {
        sighting(edit rng, single, nature.flaw, -1, elder)
      }
    )
  }

  // And two of them have lost their heads over somebody who may not suit them at all.
  for (admirer, destined) in couples[..2] {
    idol = dice.one_of(
      edit rng,
      folk.singles.filter(other => admirer.may_marry(other) and other != destined),
    )
    scenes.push(sighting(edit rng, idol, natures[Int(admirer)].prizes, 3, admirer))
  }

  var chronicle = Chronicle.new(Whereabouts.at_home())
  keep_secrets(edit rng, natures, edit chronicle)
  while chronicle.watches.size + scenes.size < calendar.year_start {
    chronicle.begin_watch(Whereabouts.at_home())
  }

  for scene in scenes { play(scene, edit chronicle) }
  Past { natures, chronicle }
}

fn pair_off(edit rng: Rng) -> List<(Person, Person)> {
  loop {
    order = rng.sample(folk.singles, folk.singles.size)
    couples = order.chunks(2).map(pair => (pair[0], pair[1]))
    if couples.all(((one, other)) => one.may_marry(other)) { return couples }
  }
}

// Each of a couple prizes a gift of the other's, so there's a good match for everybody.
fn deal_natures(edit rng: Rng, couples: [(Person, Person)]) -> List<Nature> {
  var natures = List<Nature>()
  for _ in folk.villagers {
    virtues = rng.sample(Virtue.all, 3)
    prizes = dice.one_of(edit rng, Virtue.all)
    natures.push(Nature { gifts: [virtues[0], virtues[1]], flaw: virtues[2], prizes })
  }

  for (one, other) in couples {
    natures[Int(one)].prizes = dice.one_of(edit rng, natures[Int(other)].gifts)
    natures[Int(other)].prizes = dice.one_of(edit rng, natures[Int(one)].gifts)
  }

  natures
}

fn keep_secrets(edit rng: Rng, natures: [Nature], edit chronicle: Chronicle) {
  for single in folk.singles {
    nature = natures[Int(single)]
    chronicle.happen(single.home, dice.deed(edit rng, single, nature.gifts[1], 3), [single])
    chronicle.happen(single.home, dice.deed(edit rng, single, nature.flaw, -2), [single])
  }
}

fn quarrel(edit rng: Rng, starter: Person, other: Person) -> Scene {
  insult = Story { about: starter, topic: :feeling(other), tone: -2 }
  retort = Story { about: other, topic: :feeling(starter), tone: -1 }
  place = dice.one_of(edit rng, [Place.well, :mill, :green, :forge])
  Scene { place, cast: [starter, other], stories: [insult, retort] }
}

fn sighting(edit rng: Rng, doer: Person, virtue: Virtue, tone: Tone, witness: Person) -> Scene {
  Scene {
    place: doer.work,
    cast: [doer, witness],
    stories: [dice.deed(edit rng, doer, virtue, tone)],
  }
}

fn play(scene: Scene, edit chronicle: Chronicle) {
  var whereabouts = Whereabouts.at_home()
  for person in scene.cast { whereabouts.move(person, scene.place) }
  chronicle.begin_watch(whereabouts)
  for told in scene.stories { chronicle.happen(scene.place, told, scene.cast) }
}
