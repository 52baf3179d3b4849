// What a villager confides at each level of trust. mind.tests has the trust itself.
import ./audits { head_of }
import ./calendar
import ./chronicle { Chronicle, Memory }
import ./dates { summer_1 }
import ./folk { Person }
import ./mind
import ./players { Move, entries_from }
import ./screens { Table, words_of_dialog }
import ./village { Village }

const sweet_on_hugh = "Dunn is sweet on Hugh"

test "somebody who trusts the matchmaker confesses a feeling when asked" {
  var game = Table.new(Village.new(3, :gentle))
  expect game.press("vdah").contains("You can pass that on as a secret: {sweet_on_hugh}.")
}

test "somebody who distrusts her shows the feeling and its reasons, but confesses nothing" {
  var game = Table.new(Village.new(3, :gentle))
  expect game.press("vafd31\rvd").contains("Dunn distrusts you")
  screen = game.press("vdah")
  expect screen.contains("Dunn's feeling for Hugh: smitten (+27).")
  expect screen.contains("Dunn believes Hugh walked ten miles to return a gold ring (+27).")
  expect screen.contains("Spring 1, evening")
  expect not screen.contains("You can pass that on as a secret")
  expect not game.secrets_of(:dunn).has(sweet_on_hugh)
}

test "nobody confesses until the screen stops saying that they distrust her" {
  var game = Table.new(Village.new(3, :gentle))
  _ = game.press("vafd31")
  game.wait(mind.fading_time - 1)
  expect game.press("vd").contains("Dunn distrusts you")
  _ = game.press(each("ah", "l"))
  expect not game.app.village.notes.any(note => note.entry is :admitted(_))

  expect game.press("vd").contains("Dunn is wary of you")
  _ = game.press("ah")
  expect game.secrets_of(:dunn).has("Dunn spoke warmly of Hugh")
}

test "what was confessed before she was caught is still hers to tell" {
  var game = Table.new(Village.new(3, :gentle))
  _ = game.press("vdah")
  while game.app.village.mind_of(:dunn).trust() > 1 { _ = game.press("vafd31\r") }
  expect game.secrets_of(:dunn).has(sweet_on_hugh)
}

test "talk of a new lie costs a point with somebody who saw her caught long before" {
  var game = Table.new(Village.new(3, :gentle))
  _ = game.press("vafd31\r")
  game.wait_until(summer_1)
  expect words_of_dialog(game.press("vbfg31")).contains("You're caught in a lie!")
  game.wait_until(summer_1 + 3 * calendar.watches_per_day)
  screen = game.press("vd")
  expect screen.contains("Summer 4, morning") and screen.contains("Dunn distrusts you")
}

test "talk of her lie costs its point until nine days after the last hearing" {
  var game = Table.new(Village.new(27, :meddled))
  expect words_of_dialog(game.press("vafd31")).contains("You're caught in a lie!")
  game.wait(47)
  hearings = game.app.village.mind_of(:ivy).beliefs.filter(belief => belief.story.topic is :lying)
  expect hearings.map(belief => calendar.date(belief.when)) == ["Spring 1", "Spring 8"]

  screen = game.press("vi")
  expect screen.contains("Summer 8, morning") and screen.contains("Ivy is wary of you")
  game.wait(1)
  expect game.press("vi").contains("Ivy trusts you")
}

test "nobody confides their wish until the screen stops saying that they distrust her" {
  var game = Table.new(Village.new(3, :gentle))
  _ = game.press("vafd31")
  game.wait_until(summer_1)
  expect game.press("vd").contains("Dunn distrusts you")
  screen = game.press("l")
  expect screen.contains("Dunn says ") and not game.app.village.knows_wish_of(:dunn)

  expect game.press("vd").contains("Dunn is wary of you")
  expect game.press("l").contains("Dunn confides: \"I could only love somebody honest.\"")
}

// Whether she has this of a villager's feelings from their own lips: they told her, or they spoke
// and nobody else heard. A compliment or a quarrel is also heard by whoever it's aimed at.
fn is_confession(record: Chronicle, memory: Memory, villager: Person) -> Bool {
  if memory.holder is not :you or memory.story.about != villager { return false }
  if memory.story.topic is not :feeling(_) { return false }
  match memory.source {
    :told(parent, _) => record.memories[parent].holder == villager
    :saw(_) => record.memories.count(other => other.source == memory.source) <= 2
    :invented | :slander => false
  }
}

test "in any year, nobody confesses a feeling at under two points of trust, whatever she does" (
  seed: u64,
  moves: List<Move>,
) {
  // She lies until she's caught, so that there's always somebody who distrusts her.
  var village = Village.new(seed, :gentle)
  while village.times_caught() == 0 and not village.is_over() {
    players.play_one(edit village, :lying)
  }

  while not moves.is_empty() and not village.is_over() {
    move = moves[village.now() % moves.size]
    distrustful = folk.villagers.filter(villager => village.mind_of(villager).trust() < 2)
    villager = if distrustful.is_empty() {
      move.villager
    } else {
      distrustful[Int(move.villager) % distrustful.size]
    }

    first = village.chronicle.memories.size
    action = players.set_up(edit village, Move { ..move, villager })
    village.play(action)
    for memory in village.chronicle.memories[first..] {
      expect not distrustful.any(speaker => is_confession(village.chronicle, memory, speaker))
    }
  }
}

// Listens to a single villager, and expects just what this much trust allows.
fn expect_due_confidence(take village: Village, single: Person, trust: Int) {
  record = village.chronicle
  knew_wish = village.knows_wish_of(single)
  secrets_told = record.memories.count(
    memory => memory.story.about == single
      and memory.parent() is some(parent)
      and record.memories[parent].holder == single
      and record.memories[parent].when == 0
  )
  entries = entries_from(edit village, single, :listen(single))
  expect entries.any(entry => entry is :wish(_, _)) == (trust >= 2 and not knew_wish)
  expect entries.any(entry => entry is :confided(_))
    == (trust == 3 and knew_wish and secrets_told < 2)
  expect trust >= 2 or not entries.any(entry => entry is :opinion(_, _, _) | :admitted(_))
}

// Tries listening to each single villager in the watches on either side of a change in their trust.
// Returns the trust of those for whom it was just about to mend.
fn expect_due_confidences(seed: u64) -> Set<Int> {
  var village = Village.new(seed, :gentle), mending = Set<Int>()
  while not village.is_over() {
    (now, size) = (village.chronicle.now(), village.chronicle.memories.size)
    for single in folk.singles {
      trusts = [now - 1, now, now + 1].map(watch => head_of(village, single, watch, size).trust())
      (before, shown, after) = (trusts[0], trusts[1], trusts[2])
      if shown == 0 or before == shown == after { continue }
      expect_due_confidence(village, single, shown)
      if after > shown { mending.add(shown) }
    }

    players.play_one(edit village, :lying)
  }

  mending
}

test "a wish and a secret go by the trust that was shown, even as it mends" {
  expect expect_due_confidences(1) == Set.of([1, 2])
}

test "in any village, a wish and a secret go by the trust that was shown" (seed: u64) {
  _ = expect_due_confidences(seed)
}
