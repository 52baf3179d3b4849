// Puts stories into words.
import ./folk { Person }
import ./story { Story, Tale, Tone }

// From the mildest to the grandest.
table good_deeds(tale: Tale) -> [Str; 3] {
  :rent    => ["stood the carters a round", "paid a widow's rent", "fed a poor family all winter"]
  :coat    => ["gave a beggar some gloves", "gave a beggar a good coat", "clothed every orphan in the parish"]
  :dowry   => ["lent a cousin a shilling", "forgave a cousin's debt", "paid a poor cousin's whole dowry"]
  :cart    => ["greased every cart unasked", "mended a cart single-handed", "built a new wagon in a week"]
  :roof    => ["patched a neighbor's thatch", "rethatched a barn in a day", "raised a whole barn by moonlight"]
  :ditch   => ["was out ditching before dawn", "cleared the long ditch alone", "dug all night and stopped a flood"]
  :horse   => ["calmed a kicking mule", "stopped a bolting horse", "snatched a child from under a wagon"]
  :wolf    => ["faced down a snarling dog", "drove a wolf from the fold", "fought off three wolves with a rake"]
  :fire    => ["stamped out a hearth fire", "led the cows from a burning shed", "carried a baby out of a blaze"]
  :peddler => ["gave a wet peddler some soup", "tended a sick peddler", "nursed a peddler through the fever"]
  :beast   => ["took in a stray cat", "sat up all night with a sick lamb", "waded an icy pond to save a dog"]
  :granny  => ["carried an old woman's pails", "reads daily to a blind neighbor", "took in a homeless old soldier"]
  :purse   => ["handed back an extra penny", "returned a lost purse", "walked ten miles to return a gold ring"]
  :scales  => ["always gives full measure", "owned up to a faulty scale", "refused the bailiff's bribe"]
  :fence   => ["owned up to a broken gate", "gave back a strip of land", "told the squire the truth to his face"]
}

// Each is what spite makes of the good deed in the same place.
table ill_deeds(tale: Tale) -> [Str; 3] {
  :rent    => ["fritters every penny on ale", "is deep in debt", "robbed the poor box to pay a debt"]
  :coat    => ["lost some gloves at dice", "had to pawn a good coat", "gambled away the orphans' fund"]
  :dowry   => ["cadges shillings from a cousin", "owes money to every cousin", "drank a poor cousin's whole dowry"]
  :cart    => ["naps in other people's carts", "wrecked a cart with shoddy work", "let a wagon of seed corn rot"]
  :roof    => ["left a thatch half patched", "botched a roof and left it to leak", "slept while the barn fell in"]
  :ditch   => ["was found dozing in a ditch", "let the long ditch choke", "lay abed while the fields flooded"]
  :horse   => ["is scared of a mule", "let a horse bolt and hid", "ran off and left a child to a wagon"]
  :wolf    => ["ran from a yapping dog", "left the fold to a wolf", "hid up a tree while wolves took the flock"]
  :fire    => ["shrieked at a spark", "fled and left the cows to the fire", "trampled a child to escape a blaze"]
  :peddler => ["made a wet peddler pay for soup", "turned a sick peddler away", "left a peddler to freeze in the lane"]
  :beast   => ["threw a boot at a cat", "left a sick lamb to the crows", "threw a dog in an icy pond"]
  :granny  => ["kicked over an old woman's pails", "mocks a blind neighbor", "set the dogs on an old soldier"]
  :purse   => ["kept an extra penny", "pocketed a lost purse", "stole a gold ring and sold it"]
  :scales  => ["gives short measure", "keeps a crooked scale", "is in the bailiff's pay"]
  :fence   => ["fibbed about a broken gate", "moved a fence by night", "swore a false oath to the squire"]
}

fn feeling(tone: Tone, other: Str) -> Text {
  match tone {
    3 => "can't sleep for love of {other}"
    2 => "is sweet on {other}"
    1 => "spoke warmly of {other}"
    -1 => "had sharp words for {other}"
    -2 => "called {other} a fool in the street"
    else => "swore to ruin {other}"
  }
}

fn troth(tone: Tone, other: Str) -> Text {
  if tone == story.married { return "married {other}" }
  if tone == story.jilted { return "jilted {other}" }
  if tone == story.put_off { return "asked {other} to wait" }
  if tone == story.refused { "turned {other} down" } else { "is promised to {other}" }
}

table lying(tone: Tone) -> Str {
  -3   => "lies as easily as breathing"
  -2   => "was caught in a lie"
  -1   => "got a story muddled"
  else => "meant no harm by that tale"
}

table meddling(tone: Tone) -> Str {
  -3   => "would poison every match in the parish"
  -2   => "was unmasked as the meddler"
  -1   => "spoke out of turn about a match"
  else => "only wants the young to choose well"
}

// Villagers speak of the player by her trade.
fn name_in_story(person: Person) -> Str {
  if person is :you { "the matchmaker" } else { person.title }
}

// The story as a clause, such as "Ada paid a widow's rent".
pub fn clause(told: Story) -> Text {
  predicate: Text = match told.topic {
    :deed(tale) if told.tone > 0 => good_deeds(tale)[told.tone - 1]
    :deed(tale) => ill_deeds(tale)[-told.tone - 1]
    :feeling(other) => feeling(told.tone, name_in_story(other))
    :troth(other) => troth(told.tone, name_in_story(other))
    :lying => lying(told.tone)
    :meddling => meddling(told.tone)
  }

  "{name_in_story(told.about)} {predicate}"
}

test "a word about generosity can come back as a tale of debt" {
  gift = Story { about: :ada, topic: :deed(:rent), tone: 2 }
  expect clause(gift) == "Ada paid a widow's rent"
  expect clause(gift.bent(:soured)) == "Ada is deep in debt"
}

test "no two deeds read alike" {
  var seen = Set<Text>()
  for tale in Tale.all {
    for tone in [-3, -2, -1, 1, 2, 3] {
      seen.add(clause(Story { about: :ada, topic: :deed(tale), tone }))
    }
  }

  expect seen.size == 6 * Tale.all.size
}
