// Who lives in the village, and where they can be.

pub table Place | title: Str      | phrase: Str {
  mill          | "Mill"          | "at the mill"
  rose          | "Rose Cottage"  | "at Rose Cottage"
  well          | "Well"          | "at the well"
  brook         | "Brook Cottage" | "at Brook Cottage"
  forge         | "Forge"         | "at the forge"
  fields        | "Fields"        | "in the fields"
  thatch        | "Thatch End"    | "at Thatch End"
  green         | "Green"         | "on the green"
  tavern        | "Tavern"        | "at the tavern"
  yew           | "Yew Cottage"   | "at Yew Cottage"
}

// How somebody handles a story, apart from their fondness and grudges.
pub table Tongue | description: Str {
  plain          | "speaks plainly"
  tall           | "makes every tale taller"
  woolly         | "mixes people up"
  sharp          | "hears the worst in things"
}

// People who share a home are kin. Each villager has an initial of their own, which is their key.
pub table Person | title: Str | home: Place | trade: Str   | work: Place | tongue: Tongue {
  ada            | "Ada"      | :rose       | "baker"      | :mill       | :plain
  bram           | "Bram"     | :rose       | "smith"      | :forge      | :tall
  cora           | "Cora"     | :brook      | "shepherd"   | :fields     | :sharp
  dunn           | "Dunn"     | :brook      | "miller"     | :mill       | :woolly
  elsa           | "Elsa"     | :thatch     | "brewer"     | :tavern     | :tall
  finn           | "Finn"     | :thatch     | "plowman"    | :fields     | :plain
  gwen           | "Gwen"     | :yew        | "farrier"    | :forge      | :plain
  hugh           | "Hugh"     | :yew        | "carrier"    | :well       | :sharp
  ivy            | "Ivy"      | :rose       | "washer"     | :well       | :tall
  jory           | "Jory"     | :brook      | "innkeeper"  | :tavern     | :plain
  kit            | "Kit"      | :thatch     | "midwife"    | :well       | :sharp
  lob            | "Lob"      | :yew        | "hedger"     | :fields     | :woolly
  you            | "you"      | :tavern     | "matchmaker" | :well       | :plain
}

pub const head_count = 13

pub const singles: List<Person> = [:ada, :bram, :cora, :dunn, :elsa, :finn, :gwen, :hugh]
pub const elders: List<Person> = [:ivy, :jory, :kit, :lob]
pub const villagers: List<Person> = singles + elders

// Whether they begin the year looking for a spouse.
pub fn Person.is_young(self) -> Bool { singles.has(self) }

pub fn Person.is_kin(self, other: Person) -> Bool { @home == other.home }

pub fn Person.may_marry(self, other: Person) -> Bool {
  @is_young() and other.is_young() and not @is_kin(other)
}

pub fn Person.sibling(self) -> Person? {
  if not @is_young() { return none }
  singles.first_where(other => other != self and @is_kin(other))
}

// Where everybody is during one watch, by each Person's position.
pub data Whereabouts { places: [Place; head_count] }

pub fn Whereabouts.at_home() -> Whereabouts {
  var whereabouts = Whereabouts { places: [Place.well; head_count] }
  for person in Person.all { whereabouts.move(person, person.home) }
  whereabouts
}

pub fn Whereabouts.place_of(self, person: Person) -> Place { @places[Int(person)] }

pub fn Whereabouts.move(edit self, person: Person, place: Place) { @places[Int(person)] = place }

pub fn Whereabouts.people_at(self, place: Place) -> List<Person> {
  Person.all.filter(person => @place_of(person) == place)
}

pub table Virtue | adjective: Str | opposite: Str {
  generosity     | "generous"     | "bad with money"
  industry       | "hardworking"  | "idle"
  courage        | "brave"        | "cowardly"
  kindness       | "kind"         | "cruel"
  honesty        | "honest"       | "dishonest"
}

// What a villager is really like. Others can only guess at it from deeds and talk.
pub data Nature { gifts: [Virtue; 2], flaw: Virtue, prizes: Virtue }

pub fn Nature.pleases(self, other: Nature) -> Bool { @gifts.has(other.prizes) }

pub type Fit = well_suited | one_sided | ill_suited

pub fn fit(one: Nature, other: Nature) -> Fit {
  match (one.pleases(other), other.pleases(one)) {
    (true, true) => :well_suited
    (false, false) => :ill_suited
    else => :one_sided
  }
}
