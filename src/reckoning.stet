// What's revealed at year's end: how the matches turned out, and where each rumor came from.
import ./calendar
import ./chronicle { Chronicle, MemoryId }
import ./diary { Line, quote }
import ./folk { Fit, Person }
import ./ink { name, run }
import ./rumors { Branch, Rumor }
import ./story { Bend }
import ./village { Village }

fn verdict(good_matches: Size) -> Str {
  if good_matches > village.goal {
    return "You've won. They'll sing of this year for a generation."
  }

  if good_matches == village.goal { return "You've won. There's a seat for you at every hearth." }
  if good_matches > 0 {
    "Not enough, though some will always bless your name."
  } else {
    "The village wonders what a matchmaker is for."
  }
}

table fit_in_words(fit: Fit) -> Str {
  :well_suited => "are well suited, and will be happy."
  :one_sided   => "are half suited. One of them will be disappointed."
  :ill_suited  => "are ill suited. Each married a story."
}

pub fn summary(game: Village) -> List<Line> {
  matches = game.good_matches()
  var lines: List<Line> = [
    [],
    [
      run(
        "{matches.with_noun("well-suited couple")} married, of the {village.goal} that you hoped for.",
        ink.heading,
      ),
    ],
    [run(verdict(matches))],
    [],
  ]
  for couple in game.register.couples {
    fate = if couple.is_married {
      fit_in_words(game.fit_of(couple.one, couple.other))
    } else {
      "are still only promised, because of a doubt."
    }

    lines.push([run("♥ "), name(couple.one), run(" and "), name(couple.other), run(" {fate}")])
  }

  for one in folk.singles {
    for other in folk.singles {
      were_free = game.register.is_free(one) and game.register.is_free(other)
      if Int(one) < Int(other)
          and were_free
          and one.may_marry(other)
          and game.fit_of(one, other) is :well_suited {
        lines.push([
          run("  "),
          name(one),
          run(" and "),
          name(other),
          run(" would have suited each other.", ink.faint),
        ])
      }
    }
  }

  memories = game.chronicle.memories
  lies = memories.count(memory => memory.source is :invented)
  tellings = memories.count(memory => memory.source is :told(_, _))
  bent = memories.count(memory => memory.source is :told(_, bend) and bend is not :faithful)
  lines.push([])
  if game.revealed_meddler() is some(meddler) {
    slanders = memories.count(memory => memory.source is :slander)
    lines.push([
      run("The meddler was "),
      name(meddler),
      run(", who made up {slanders.with_noun("slander")}."),
    ])
  }

  lines + [
    [
      run(
        "You told {lies.with_noun("lie")}, and were caught {game.times_caught().with_noun("time")}."
      ),
    ],
    [
      run(
        "Stories were told {tellings.with_noun("time")}, and {bent} of those tellings changed them."
      ),
    ],
    [run("Turn to Rumors to follow any of them from mouth to mouth.")],
    [],
    [run("This was village number {game.seed}.", ink.faint)],
  ]
}

pub fn rumor_row(record: Chronicle, rumor: Rumor) -> Line {
  liar: Text = match rumor.origin {
    :event(_) => ""
    :lie(_) => " (your lie)"
    :slander(id) => " ({record.memories[id].holder.title}'s lie)"
  }

  counts = "{"{rumor.tellings}".pad_start(4)} {"{rumor.versions.size}".pad_start(5)}  "
  [
    run(counts),
    run(calendar.date(rumor.when).pad_end(12), ink.faint),
    quote(rumor.versions[0]),
    run(liar, ink.key),
  ]
}

pub const rumor_columns = "Told Forms  Began       As"

pub fn origin_line(record: Chronicle, origin: rumors.Origin) -> Line {
  match origin {
    :event(id) => {
      event = record.events[id]
      [
        run("The truth: ", ink.heading),
        quote(event.story),
        run(" ({calendar.date(event.when)}, {event.place.phrase})", ink.faint),
      ]
    }
    :lie(id) => [run("Your lie: ", ink.heading), quote(record.memories[id].story)]
    :slander(id) => [
      run("{record.memories[id].holder.title}'s lie: ", ink.heading),
      quote(record.memories[id].story),
    ]
  }
}

// The story is written out only where it changed.
pub fn branch_row(record: Chronicle, branch: Branch) -> Line {
  claim if record.memories[branch.id].parent() is some(parent)
      and record.memories[branch.id].story != record.memories[parent].story {
    result.has(quote(record.memories[branch.id].story))
  }

  claim (result.get(2)?.text == " was confronted with it")
    == (record.memories[branch.id].source is :told(parent, _)
      and record.memories[branch.id].holder is not :you
      and record.memories[branch.id].holder == record.memories[parent].story.about)

  memory = record.memories[branch.id]
  var line: Line = [run(branch.lines, ink.faint), name(memory.holder)]
  match memory.source {
    :saw(_) => line.push(
      run(if memory.holder == memory.story.about { " was the one" } else { " saw it" }, ink.faint)
    )
    :invented | :slander => line.push(run(" made it up", ink.faint))
    :told(_, _) if record.is_confrontation(branch.id) =>
      line.push(run(" was confronted with it", ink.faint))
    :told(_, :faithful) => {}
    :told(_, _) => line.append([run(" heard: "), quote(memory.story)])
  }

  if memory.denied is not none { line.push(run(" (later denied)", ink.faint)) }
  line
}

// The meeting at which somebody came by a memory, and what was done to the story there.
pub fn meeting(game: Village, id: MemoryId) -> List<Line> {
  record = game.chronicle
  memory = record.memories[id]
  place = record.watches[memory.when].place_of(memory.holder)
  setting = run("{calendar.date_and_hour(memory.when)}, {place.phrase}: ", ink.faint)
  match memory.source {
    :saw(_) => [
      [
        setting,
        name(memory.holder),
        run(if memory.holder is :you { " were there." } else { " was there." }),
      ],
      [run("  "), quote(memory.story)],
    ]
    :invented | :slander => [
      [setting, run("{memory.holder.title} made it up.")],
      [run("  "), quote(memory.story)],
    ]
    :told(parent, bend) => {
      before = record.memories[parent]
      [
        [setting] + manner(game, id, before.holder),
        [run("  had:  ", ink.faint), quote(before.story)],
        [run("  said: ", ink.faint), quote(memory.story)],
        [run("  {cause(bend, before.holder, before.story.about)}")],
      ]
    }
  }
}

// How this teller's story came to the holder of a memory.
fn manner(game: Village, id: MemoryId, teller: Person) -> Line {
  hearer = game.chronicle.memories[id].holder
  if game.overheard_listener(id) is some(listener) {
    [name(hearer), run(" overheard "), name(teller), run(" tell "), name(listener), run(".")]
  } else if game.chronicle.is_confrontation(id) {
    [name(teller), run(" confronted "), name(hearer), run(" with it.")]
  } else {
    [name(teller), run(" told "), name(hearer), run(".")]
  }
}

fn cause(bend: Bend, teller: Person, subject: Person) -> Text {
  match bend {
    :faithful => "It was passed on word for word."
    :softened => "{teller.title} was fond of {subject.title}, and put it kindly."
    :soured => "{teller.title} thought ill of {subject.title}, and twisted it."
    :darkened | :embroidered | :muddled(_) => "{teller.title} {teller.tongue.description}."
    :blamed(enemy) =>
      "{teller.title} shielded {subject.title}, and pinned it on {enemy.title} out of spite."
  }
}
