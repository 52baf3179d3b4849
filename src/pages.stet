// The pages of the notebook. They show only what the matchmaker has learned, until the year is
// over.
import ./calendar
import ./chronicle { MemoryId }
import ./diary { Line }
import ./folk { Person, Virtue }
import ./ink { name, run }
import ./mind
import ./village { Village }

fn heading(title: Str) -> List<Line> { [[], [run(title, ink.heading)]] }

fn dated(when: calendar.Watch, words: Line) -> Line {
  [run(calendar.date(when).pad_end(12), ink.faint)] + words
}

pub fn diary_page(game: Village) -> List<Line> {
  var lines = List<Line>(), last_date = ""
  for note in game.notes {
    date = calendar.date_and_hour(note.when)
    if date != last_date { lines.append(heading(date)) }
    last_date = date
    lines.push(diary.line(game, note.entry))
  }

  lines
}

// The latest first.
pub fn proposals_page(game: Village) -> List<Line> {
  if game.proposals.is_empty() { return [[], [run("Nobody has proposed.")]] }
  game.proposals.reversed().flat_map(proposal => {
    heading(calendar.date_and_hour(proposal.when))
      + [diary.headline(proposal)]
      + diary.explanation(proposal)
  })
}

pub fn villager_page(game: Village, villager: Person) -> List<Line> {
  known = memories_of(game, :you).filter(id => game.chronicle.memories[id].source is not :invented)
  about_them = known.filter(id => game.chronicle.memories[id].story.about == villager)
  from_them = known.filter(id => mind.belief_in(game.chronicle, id).teller() == villager)
  from_you =
    memories_of(game, villager).filter(id => mind.belief_in(game.chronicle, id).teller() == :you)

  profile(game, villager)
    + section("Reputation, as it has reached you", reputation(game, about_them))
    + section("{villager.title}'s feelings, when you last knew them", feelings(game, villager))
    + section(
      "What you've seen or heard of {villager.title}",
      about_them.reversed().map(id => sourced(game, id)),
    )
    + section("What {villager.title} has said", from_them.reversed().map(id => quoted(game, id)))
    + section("Where {villager.title}'s stories came from", sources(game, villager))
    + section("What you've told {villager.title}", from_you.reversed().map(id => quoted(game, id)))
}

fn section(title: Str, lines: [Line]) -> List<Line> {
  if lines.is_empty() { [] } else { heading(title) + lines }
}

fn memories_of(game: Village, holder: Person) -> List<MemoryId> {
  var ids = List<MemoryId>()
  for id, memory in game.chronicle.memories {
    if memory.holder == holder { ids.push(id) }
  }

  ids
}

fn quoted(game: Village, id: MemoryId) -> Line {
  memory = game.chronicle.memories[id]
  remark = if game.chronicle.is_lie(id) and memory.holder is not :you { " (a lie)" } else { "" }
  dated(memory.when, [diary.quote(memory.story), run(remark, ink.faint)])
}

// What they said when she asked who had told them, the latest first.
fn sources(game: Village, villager: Person) -> List<Line> {
  var ids = List<MemoryId>()
  for note in reverse game.notes {
    if note.entry is :traced(id, _) | :unmasked(id, _)
        and game.chronicle.memories[id].holder == villager {
      ids.push_unique(id)
    }
  }

  ids.map(id => diary.provenance(game, id))
}

fn sourced(game: Village, id: MemoryId) -> Line {
  dated(game.chronicle.memories[id].when, diary.sourced_story(game, id))
}

fn profile(game: Village, villager: Person) -> List<Line> {
  kin = folk.villagers
    .filter(other => other != villager and other.is_kin(villager))
    .map(other => other.title)
  var lines: List<Line> = [
    [
      name(villager),
      run(" the {villager.trade} {villager.tongue.description}, and works {villager.work.phrase}."),
    ],
    [run("Lives {villager.home.phrase}, and is kin to {kin.join(" and ")}.")],
  ]
  if not villager.is_young() {
    return lines + [[run("Is past marrying, and has all the more time for talk.")]]
  }

  nature = game.nature_of(villager)
  lines.push(
    if game.knows_wish_of(villager) or game.is_over() {
      [run("Wants somebody "), run(nature.prizes.adjective, ink.strong), run(".")]
    } else {
      [run("Listen to {villager.title} to learn what they want in a spouse.", ink.faint)]
    }
  )

  if game.is_over() {
    lines.push([
      run(
        "Is truly {nature.gifts[0].adjective} and {nature.gifts[1].adjective}, but {nature.flaw.opposite}."
      ),
    ])
  }

  if game.register.couples.first_where(couple => couple.has(villager)) is some(couple) {
    partner = if couple.one == villager { couple.other } else { couple.one }
    lines.push([
      run(if couple.is_married { "♥ Married to " } else { "♥ Promised to " }),
      name(partner),
      run("."),
    ])
  }

  lines
}

// A mark for each deed. What she saw, or had from its doer, is surer than talk.
fn reputation(game: Village, about_them: [MemoryId]) -> List<Line> {
  var lines = List<Line>()
  for virtue in Virtue.all {
    var sure = "", said = ""
    for id in about_them {
      belief = mind.belief_in(game.chronicle, id)
      if belief.story.topic is :deed(tale) and tale.virtue == virtue {
        mark = if belief.story.tone > 0 { "+" } else { "-" }
        if (belief.teller() else belief.story.about) == belief.story.about {
          sure += mark
        } else {
          said += mark
        }
      }
    }

    if sure.is_empty() and said.is_empty() { continue }
    lines.push([
      run(virtue.adjective.pad_end(12)),
      run("known ", ink.faint),
      run(sure.pad_end(8), ink.strong),
      run(" said ", ink.faint),
      run(said),
    ])
  }

  lines
}

fn feelings(game: Village, villager: Person) -> List<Line> {
  var latest = Map<Person, (Int, calendar.Watch)>()
  for note in game.notes {
    match note.entry {
      :opinion(who, of, total) if who == villager => latest[of] = (total, note.when)
      :told(id, _, total) if game.chronicle.memories[id].holder == villager =>
        latest[game.chronicle.memories[id].story.about] = (total, note.when)
      :proposal(position) => for (who, view) in game.proposals[position].opinions() {
        if who == villager { latest[view.of] = (view.total(), note.when) }
      }
      else => {}
    }
  }

  latest.entry_list().sorted_by(entry => -entry.value.0).map(entry => {
    dated(entry.value.1, [
      name(entry.key),
      run(": "),
      diary.feeling(villager, entry.key, entry.value.0),
    ])
  })
}
