// What a promise counts for, and what's said of it, while it stands and once it's broken.
import ./calendar { Year }
import ./courtship
import ./dates { may_feast }
import ./folk { Person }
import ./opinion
import ./players
import ./register { Register }
import ./screens { ada_and_finn }
import ./story
import ./village { Village }

test "somebody who was jilted no longer credits the promise, though the jilting's reasons do" {
  var game = ada_and_finn()
  game.wait_until(may_feast)
  expect game.press("vffa46").contains("Finn jilts Ada at the May Feast!")
  game.dismiss()
  expect game.reply_to("vaaf") == [
    "Ada's feeling for Finn: cool (-10).",
    "Ada believes Finn is sweet on Ada (+12).",
    "Ada believes Finn jilted Ada (-12).",
    "Ada believes Finn ran from a yapping dog (-9).",
  ]

  game.session.resize((80, 100))
  page = game.press("nf")
  expect page.contains("Finn jilted Ada (from Ada)")
  expect not page.contains("Finn is promised to Ada (from Ada)")
  expect game.press("3").contains("+12 Finn is promised to Ada (saw it, Spring 6)")
}

test "a promise that's only waiting for the next feast still counts" {
  var game = ada_and_finn()
  game.wait_until(may_feast)
  expect game.press("vaff36").contains("Ada tells Finn not yet, at the May Feast.")
  game.dismiss()
  reply = game.reply_to("vaaf")
  expect reply[0] == "Ada's feeling for Finn: warm (+14)."
  expect reply.has("Ada believes Finn is promised to Ada (+12).")
}

fn are_pledged(book: Register, one: Person, other: Person) -> Bool {
  book.couples.any(couple => couple.has(one) and couple.has(other))
}

// Whoever said yes gives that promise as a reason just while the register has it awaiting a
// wedding.
fn expect_only_standing_promises_count(village: Village) {
  accepted =
    village.proposals.filter(put => put.occasion is :proposal and put.answer.verdict is :yes)
  for promise in accepted {
    couple = village.register.couples.first_where(couple => couple.has(promise.asked))
    latest = accepted.last_where(put => put.asked == promise.asked or put.suitor == promise.asked)
    stands = couple?.is_married == false and latest == promise
    is_reason = opinion.form(village.mind_of(promise.asked), promise.suitor).reasons.any(
      reason => reason.belief.story.topic is :troth(_)
        and reason.belief.story.tone == story.promised
        and reason.belief.when == promise.when
    )
    expect is_reason == stands
  }
}

// Troths aren't bent and every jilting is public, so the register can judge what's said and
// believed. Returns how many jiltings the year had.
fn expect_true_troths(seed: u64, year: Year) -> Size {
  var village = Village.new(seed, year)
  while not village.is_over() {
    (before, first) = (village.register, village.chronicle.memories.size)
    players.play_one_spitefully(edit village)
    for memory in village.chronicle.memories[first..] {
      if memory.story.topic is :troth(other) and memory.story.tone > story.put_off {
        is_new = village.proposals.any(
          proposal => proposal.when == memory.when
            and memory.story.mentions(proposal.suitor)
            and memory.story.mentions(proposal.asked)
        )
        expect is_new or are_pledged(before, memory.story.about, other)
      }
    }

    thinker = village.mind_of(folk.singles[village.now() % folk.singles.size])
    for single in folk.singles {
      if courtship.partner_of(thinker, single) is some(partner) {
        expect are_pledged(village.register, single, partner)
      }
    }

    expect_only_standing_promises_count(village)
  }

  village.chronicle.events.count(
    event => event.story.topic is :troth(_) and event.story.tone == story.jilted
  )
}

test "a jilting ends the talk of a promise" {
  expect expect_true_troths(each(u64(11), 14, 24), :gentle) > 0
}

test "in any village, nobody is said or believed to be promised when they're free" (
  seed: u64,
  year: Year,
) {
  _ = expect_true_troths(seed, year)
}
