import crc
import ./pages
import ./phrases
import ./players { Conscience, Move }
import ./rulebook { Head }
import ./story { Story }
import ./texts { text_of, text_of_page }

fn row_of(record: Chronicle, id: MemoryId) -> Text {
  text_of(branch_row(record, Branch { id, lines: "" }))
}

fn says_confronted(record: Chronicle, id: MemoryId) -> Bool {
  row_of(record, id).contains("confronted")
}

fn is_same_belief(record: Chronicle, one: MemoryId, other: MemoryId) -> Bool {
  record.memories[one].holder == record.memories[other].holder
    and record.memories[one].story == record.memories[other].story
}

// The diary and the denials are written as a confrontation happens, so they can judge the tree.
test "in any year, a row names a confrontation just where there was one, or else what was heard" (
  seed: u64,
  year: calendar.Year,
  moves: List<Move>,
) {
  game = players.year_of(seed, moves, year)
  record = game.chronicle
  var confronted = List<(calendar.Watch, Person, Person)>()
  for id, memory in record.memories {
    parent = memory.parent() else continue
    before = record.memories[parent]
    whereabouts = record.watches[memory.when]
    if whereabouts.place_of(:you) == whereabouts.place_of(memory.holder) {
      is_in_diary = game.notes.any(
        note => note.when == memory.when
          and note.entry is :confrontation(noted, outcome)
          and (noted == parent or (outcome is :exposed and is_same_belief(record, noted, parent)))
      )
      expect says_confronted(record, id) == (is_in_diary and memory.holder == before.story.about)
    }

    if says_confronted(record, id) {
      expect memory.story == before.story and memory.holder is not :you
      confronted.push((memory.when, before.holder, memory.holder))
    } else {
      heard: Text = if memory.story == before.story {
        ""
      } else {
        " heard: {phrases.clause(memory.story)}"
      }

      denial = if memory.denied is none { "" } else { " (later denied)" }
      expect row_of(record, id) == "{memory.holder.title}{heard}{denial}"
    }
  }

  for memory in record.memories {
    if memory.denied is some(when) {
      expect confronted.has((when, memory.holder, memory.story.about))
    }
  }
}

// What the tree may say of a telling, if the teller's own head bears it out. The words are written
// out again here, since it's what they assert that's being judged.
fn true_cause(teller: Head, had: Story, said: Story, bend: Bend) -> Text? {
  (who, subject) = (teller.who.title, had.about.title)
  if bend is :faithful {
    return if said == had { "It was passed on word for word." } else { none }
  }

  if said == had or said.topic != had.topic or had.topic is :troth(_) { return none }

  fondness = teller.fondness(had.about)
  (is_fond, has_grudge) = (fondness >= 10, fondness <= -6)
  by_habit = not is_fond and not has_grudge
  is_kinder = said.about == had.about and said.tone > had.tone
  is_crueler = said.about == had.about and said.tone < had.tone
  is_taller = said.about == had.about and said.tone == had.tone + had.tone.sign()
  is_moved = said.about != had.about and said.about != teller.who and said.tone == had.tone
  match bend {
    :softened if is_fond and is_kinder => "{who} was fond of {subject}, and put it kindly."
    :soured if has_grudge and is_crueler => "{who} thought ill of {subject}, and twisted it."
    :darkened if by_habit and teller.who.tongue is :sharp and is_crueler =>
      "{who} hears the worst in things."
    :embroidered if by_habit and teller.who.tongue is :tall and is_taller =>
      "{who} makes every tale taller."
    :muddled(_)
      if by_habit
        and teller.who.tongue is :woolly
        and is_moved
        and said.about.home == had.about.home => "{who} mixes people up."
    :blamed(_) if is_fond and is_moved and had.tone < 0 and teller.fondness(said.about) <= -6 =>
      "{who} shielded {subject}, and pinned it on {said.about.title} out of spite."
    else => none
  }
}

// How a told memory came about, without asking the notebook. She overhears a story in the same
// breath as its listener hears it. The rows' confrontations are judged above.
fn true_manner(record: Chronicle, id: MemoryId, teller: Person) -> Text {
  (memory, previous) = (record.memories[id], record.memories[id - 1])
  is_same_breath = previous.when == memory.when and previous.source == memory.source
  if memory.holder is :you and previous.holder is not :you and is_same_breath {
    "you overheard {teller.title} tell {previous.holder.title}."
  } else if says_confronted(record, id) {
    "{teller.title} confronted {memory.holder.title} with it."
  } else {
    "{teller.title} told {memory.holder.title}."
  }
}

test "in any year, each meeting is shown as it was, and each bend had its cause in the teller's head" (
  seed: u64,
  year: calendar.Year,
  conscience: Conscience,
  moves: List<Move>,
) {
  game = players.busy_year(seed, conscience, moves, year)
  record = game.chronicle
  for id, memory in record.memories {
    :told(parent, bend) = memory.source else continue
    before = record.memories[parent]
    teller = before.holder

    // A faithful telling needs no cause, and the matchmaker, who has no nature, makes no other.
    head = if bend is :faithful {
      Head { who: teller, prizes: :honesty, known: [] }
    } else {
      expect teller is not :you
      Head.at(record, teller, game.nature_of(teller).prizes, memory.when, id)
    }

    reason = true_cause(head, before.story, memory.story, bend)
      else panic("{teller} had no cause for {bend} in memory {id}")
    place = record.watches[memory.when].place_of(teller)
    setting = "{calendar.date_and_hour(memory.when)}, {place.phrase}"
    expect meeting(game, id).map(text_of) == [
      "{setting}: {true_manner(record, id, teller)}",
      "  had:  {phrases.clause(before.story)}",
      "  said: {phrases.clause(memory.story)}",
      "  {reason}",
    ]
  }
}

// What a player makes of a row: whose it is, which row it hangs from, and the story that they had.
data Reading { name: Text, parent: Size?, story: Text }

// Reads a tree by its words and lines alone. A story is the one above it, unless it's written out.
fn read_tree(heading: Str, rows: [Text]) -> List<Reading> {
  original = heading.cut_text(": ").1 else panic("the heading has no story")
  var readings = List<Reading>(), path = List<Size>()
  for at, row in rows {
    (lines, some(words)) = row.cut_text("─") else panic("the row has no branch")
    path.truncate(lines.char_count() / 2)
    parent = path.last()
    inherited = if parent is some(above) { readings[above].story[..] } else { original }
    story = (words.cut_text(" heard: ").1 else inherited).cut_text(" (").0
    readings.push(Reading { name: words.cut(' ').0, parent, story })
    path.push(at)
  }

  readings
}

// The first row of a branch, and the meeting under it.
fn expect_true_beginning(game: Village, id: MemoryId) {
  record = game.chronicle
  memory = record.memories[id]
  (who, words) = (memory.holder.title, phrases.clause(memory.story))
  place = record.watches[memory.when].place_of(memory.holder)
  setting = "{calendar.date_and_hour(memory.when)}, {place.phrase}"
  heading = text_of(origin_line(record, rumors.origin_of(record, id)))
  if memory.source is :invented {
    expect heading == "Your lie: {words}" and row_of(record, id) == "you made it up"
    expect meeting(game, id).map(text_of) == ["{setting}: you made it up.", "  {words}"]
  } else if memory.source is :slander {
    expect memory.holder == game.revealed_meddler()
    expect heading == "{who}'s lie: {words}" and row_of(record, id) == "{who} made it up"
    expect meeting(game, id).map(text_of) == ["{setting}: {who} made it up.", "  {words}"]
  } else {
    part = if memory.holder == memory.story.about { "was the one" } else { "saw it" }
    expect heading == "The truth: {words} ({calendar.date(memory.when)}, {place.phrase})"
    expect row_of(record, id) == "{who} {part}"
    presence: Text = if memory.holder is :you { "you were there" } else { "{who} was there" }
    expect meeting(game, id).map(text_of) == ["{setting}: {presence}.", "  {words}"]
  }
}

test "in any year, reading the trees gives back who had which story from whom, for every telling" (
  seed: u64,
  year: calendar.Year,
  conscience: Conscience,
  moves: List<Move>,
) {
  game = players.busy_year(seed, conscience, moves, year)
  record = game.chronicle
  var times_shown = List.filled(record.memories.size, 0)
  for rumor in rumors.all(record) {
    tree = rumors.family_tree(record, rumor.origin)
    readings = read_tree(
      text_of(origin_line(record, rumor.origin)),
      tree.map(branch => text_of(branch_row(record, branch))),
    )
    for at, reading in readings {
      memory = record.memories[tree[at].id]
      expect reading.name == memory.holder.title and reading.story == phrases.clause(memory.story)
      expect reading.parent.map(above => tree[above].id) == memory.parent()
      if reading.parent is none { expect_true_beginning(game, tree[at].id) }
      times_shown[tree[at].id] += 1

      for line in meeting(game, tree[at].id) + [branch_row(record, tree[at])] {
        expect not text_of(line).contains("you was")
      }
    }

    // The list of rumors counts what the tree shows.
    expect rumor.tellings == readings.count(reading => reading.parent is not none)
    expect rumor.versions.size == Set.of(tree.map(branch => record.memories[branch.id].story)).size
  }

  for id, memory in record.memories {
    if memory.source is :told(_, _) { expect times_shown[id] == 1 }
  }
}

// A checksum of the diary, the answers and every tree with its meetings.
fn fingerprint(game: Village) -> u32 {
  record = game.chronicle
  var lines = pages.diary_page(game) + pages.proposals_page(game) + summary(game)
  for rumor in rumors.all(record) {
    lines.append([rumor_row(record, rumor), origin_line(record, rumor.origin)])
    for branch in rumors.family_tree(record, rumor.origin) {
      lines.append([branch_row(record, branch)] + meeting(game, branch.id))
    }
  }

  crc.crc32(0, text_of_page(lines))
}

// The numbers came from the game as it was before there were meddlers.
test "a gentle year with no jilting has the diary and the trees that it always had" {
  expect fingerprint(players.year_of(3, [], :gentle)) == 1237722136
  expect fingerprint(players.played_year(3, :honest, :gentle)) == 2368870774
  expect fingerprint(players.played_year(8, :lying, :gentle)) == 1955908253
}
