// Which doubts she's shown when she asks, and the wish that comes with them.
import ./audits { head_of }
import ./dates { summer_1 }
import ./players { Conscience, entries_from, visit }
import ./rulebook { Head }
import ./screens { Table, cora_in_love }

test "a doubt comes with the wish that explains it, as if she had listened for it" {
  var game = Table.new(Village.new(3, :meddled))
  _ = game.press("vafd34vaad")
  if each(false, true) { game = game.reopened() }

  lines = [
    "Ada believes Dunn is scared of a mule (-9).",
    `Ada confides: "I could only love somebody brave."`,
    "Ada has a doubt: Dunn is scared of a mule.",
  ]
  expect game.press("").contains(lines.join("\n"))
  expect game.press("n1a").contains("Wants somebody brave.")
  expect game.press("nvafd").contains("(Ada wants somebody brave)")

  game.app.questions.clear()
  expect game.press("val")
    .contains("Ada confides a secret: last winter Ada built a new wagon in a week.")
  expect game.app.village.notes.count(note => note.entry is :wish(_, _)) == 1
}

test "somebody who distrusts her shows a doubt but no wish, even as their trust mends" {
  var game = Table.new(Village.new(3, :meddled))
  _ = game.press("vafd31")
  game.wait_until(summer_1 - 1)
  expect game.press("vafh34va").contains("Ada distrusts you")
  doubt = game.reply_to("vaah").last() else panic("no reply")
  expect doubt.starts_with("Ada has a doubt: Hugh ") and not game.app.village.knows_wish_of(:ada)

  expect game.press("va").contains("Ada is wary of you")
  expect game.reply_to("vaah").last_items(2).join(" ")
    == `Ada confides: "I could only love somebody brave." ` + doubt
}

test "asking shows each doubt once, the oldest first, and no wish that she knows" {
  var game = Table.new(Village.new(3, :meddled))
  for keys in ["val", "vafd34", "vafd34", " ", "vafd34"] {
    _ = game.press(keys)
    game.dismiss()
  }

  reply = game.reply_to("vaad")
  reason = reply.find_where(line => line.starts_with("Ada believes")) else panic("no reason")
  expect reply[reason + 1..] == [
    "Ada has a doubt: Dunn ran from a yapping dog.",
    "Ada has a doubt: Dunn shrieked at a spark.",
  ]
}

test "a doubt that wasn't a reason can be traced and had out, but not passed on" {
  var game = cora_in_love()
  reply = game.reply_to("vcaf")
  expect reply[0] == "Cora's feeling for Finn: in love (+36)."
  expect reply[1].starts_with("You can pass that on as a secret: ")
  expect reply[4..] == [
    "Cora believes Finn is scared of a mule (-6).",
    `Cora confides: "I could only love somebody brave."`,
    "Cora has a doubt: Finn shrieked at a spark.",
    "Cora has a doubt: Finn is scared of a mule.",
  ]

  for keys in ["vcwf", "vcdf"] {
    expect game.offers(keys).filter(row => row.contains("a doubt")) == [
      "Finn is scared of a mule (a doubt, Spring 8)",
      "Finn shrieked at a spark (a doubt, Spring 8)",
    ]
  }

  secrets = game.offers("vcsf").join("\n")
  expect secrets.contains("Finn is scared of a mule") and not secrets.contains("spark")
}

test "a doubt that has been had out is no longer shown" {
  var game = cora_in_love()
  _ = game.press("vcafvcdf")
  expect game.pick("Finn is scared of a mule").contains("It's hotly denied.")
  reply = game.reply_to("vcaf")
  expect reply[0] == "Cora's feeling for Finn: smitten (+27)."
  reason = reply.find_last_where(line => line.starts_with("Cora believes")) else panic("no reason")
  expect reply[reason + 1..] == ["Cora has a doubt: Finn shrieked at a spark."]
}

test "asking ends at the reasons in a gentle year, for another virtue, and for kin or an elder" {
  (year, lie, question) = each(
    (calendar.Year.gentle, "vafd34", "vaad"),
    (calendar.Year.meddled, "vafd14", "vaad"),
    (calendar.Year.meddled, "vafb34", "vaab"),
    (calendar.Year.meddled, "vifd34", "viad"),
    (calendar.Year.meddled, "vafj34", "vaaj"),
  )
  var game = Table.new(Village.new(3, year))
  _ = game.press(lie)
  [feeling, reason] = game.reply_to(question) else panic("it isn't two lines")
  expect feeling.contains("'s feeling for ") and reason.contains(" believes ")
}

test "a promise doesn't hide a doubt, and a marriage of either does" {
  (one, other) =
    each((Person.ada, Person.dunn), (Person.ada, Person.finn), (Person.elsa, Person.dunn))
  is_married = each(false, true)
  var village = Village.new(3, :meddled)
  _ = entries_from(edit village, :ada, :lie(:ada, deed_of(village, :dunn, :ada, -1)))
  village.register.betroth(one, other)
  if is_married { village.register.marry(one) }
  entries = entries_from(edit village, :ada, :ask(:ada, :dunn))
  expect entries.any(entry => entry is :doubt(_)) == not is_married
}

// What should follow the reasons, when she asks in a watch that has just begun.
fn due_after_reasons(begun: Village, head: Head, subject: Person) -> List<Entry> {
  record = begun.chronicle
  has_wed = record.events.any(
    event => event.story.topic is :troth(_)
      and event.story.tone == 3
      and (event.story.mentions(head.who) or event.story.mentions(subject))
  )
  if begun.meddler is none or has_wed or not head.could_wed(subject) { return [] }

  var earliest = Map<Story, MemoryId>()
  for id in head.doubts_of(subject).reversed() { earliest[record.memories[id].story] = id }
  doubts = earliest.values().sorted().map(id => Entry.doubt(id))

  wish = Entry.wish(head.who, head.prizes)
  trust = head_of(begun, head.who, record.now() - 1, record.memories.size).trust()
  if doubts.is_empty() or trust < 2 or begun.notes.any(note => note.entry == wish) { return doubts }
  [wish] + doubts
}

// Asks about whomever this villager doubts, and one more, each in a copy of the village. Returns
// what followed the reasons.
fn expect_due_doubts(village: Village, villager: Person) -> List<Entry> {
  var begun = copy village, shown = List<Entry>()
  visit(edit begun, villager)
  begun.chronicle.begin_watch(begun.whereabouts)
  head = head_of(begun, villager, begun.chronicle.now(), begun.chronicle.memories.size)
  others = folk.villagers.filter(other => other != villager)
  for at, subject in others {
    if head.doubts_of(subject).is_empty() and at != village.now() % others.size { continue }

    // A gentle year shows no doubts, so they and the wish have to be the only difference.
    var asked = copy begun, gentle = Village { ..begun, meddler: none }
    asked.ask(villager, subject)
    gentle.ask(villager, subject)
    due = due_after_reasons(begun, head, subject)
    expect asked.notes == gentle.notes + due.map(entry => Note { when: village.now(), entry })
    expect asked == Village { ..gentle, notes: asked.notes, meddler: asked.meddler }
    shown.append(due)
  }

  shown
}

// Tries one villager at each watch of a year.
fn doubts_shown_in(seed: u64, conscience: Conscience) -> List<Entry> {
  var village = Village.new(seed, :meddled), shown = List<Entry>()
  while not village.is_over() {
    shown.append(expect_due_doubts(village, folk.villagers[village.now() % folk.villagers.size]))
    players.play_one(edit village, conscience)
  }

  shown
}

test "a year has doubts and wishes to show, as the rulebook gives them" {
  shown = doubts_shown_in(1, each(Conscience.all))
  expect shown.any(entry => entry is :doubt(_)) and shown.any(entry => entry is :wish(_, _))
}

test "in any year, asking shows just the doubts and the wish that are due, and changes nothing else" (
  seed: u64,
  conscience: Conscience,
) {
  _ = doubts_shown_in(seed, conscience)
}
