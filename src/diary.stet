// Puts the notebook's entries into words.
import extra/tui { Run, Style }
import ./calendar
import ./chronicle { MemoryId }
import ./folk { Person }
import ./ink { name, run }
import ./mind { Belief, Credence }
import ./notebook { Entry, Outcome }
import ./opinion { Opinion }
import ./phrases
import ./story { Story, Tone }
import ./village { Proposal, Village }

pub type Line = List<Run>

pub fn signed(n: Int) -> Text {
  if n > 0 { "+{n}" } else { "{n}" }
}

pub fn quote(told: Story) -> Run {
  color: tui.Color = if told.tone < 0 {
    :red
  } else if told.topic is :deed(_) {
    :green
  } else {
    :magenta
  }

  run(phrases.clause(told), Style { color })
}

pub fn feeling(who: Person, of: Person, total: Int) -> Run {
  run("{opinion.describe(who, of, total)} ({signed(total)})", ink.strong)
}

pub table trust_in_words(trust: Credence) -> Str {
  0 => "won't speak to you"
  1 => "distrusts you"
  2 => "is wary of you"
  3 => "trusts you"
}

// One of the matchmaker's memories, with what it shows and how she came by it.
pub fn sourced_story(game: Village, id: MemoryId) -> Line {
  belief = mind.belief_in(game.chronicle, id)
  source: Text = if belief.teller() is some(teller) { "from {teller.title}" } else { "firsthand" }
  quality: Text = match belief.story.topic {
    :deed(tale) =>
      "{if belief.story.tone > 0 { tale.virtue.adjective } else { tale.virtue.opposite }}, "
    else => ""
  }

  [strength(belief.story.tone), quote(belief.story), run(" ({quality}{source})", ink.faint)]
}

pub fn strength(tone: Tone) -> Run {
  run((if tone > 0 { "+" } else { "-" }).repeat(tone.abs()).pad_end(4), ink.faint)
}

fn teller_of(game: Village, id: MemoryId) -> Person {
  game.chronicle.memories[game.chronicle.memories[id].parent() else panic("it wasn't told")].holder
}

pub fn line(game: Village, entry: Entry) -> Line {
  memories = game.chronicle.memories
  match entry {
    :saw(id) => [run("You saw it: "), quote(memories[id].story), run(".")]
    :heard(id) => [name(teller_of(game, id)), run(" says "), quote(memories[id].story), run(".")]
    :overheard(id, listener) => [
      run("You overhear "),
      name(teller_of(game, id)),
      run(" tell "),
      name(listener),
      run(": "),
      quote(memories[id].story),
      run("."),
    ]
    :confided(id) => [
      name(teller_of(game, id)),
      run(" confides a secret: last winter "),
      quote(memories[id].story),
      run("."),
    ]
    :admitted(id) => [
      run("You can pass that on as a secret: "),
      quote(memories[id].story),
      run("."),
    ]
    :gave_reason(id, weight) => [
      name(teller_of(game, id)),
      run(" believes "),
      quote(memories[id].story),
      run(" ({signed(weight)})."),
    ]
    :wish(who, virtue) => [
      name(who),
      run(" confides: \"I could only love somebody "),
      run(virtue.adjective, ink.strong),
      run(".\""),
    ]
    :opinion(who, of, total) => [
      name(who),
      run("'s feeling for "),
      name(of),
      run(": "),
      feeling(who, of, total),
      run("."),
    ]
    :no_news(who) => [name(who), run(" has nothing new to tell.")]
    :told(id, before, after) => telling(game, id, before, after)
    :confrontation(id, outcome) => confrontation(game, id, outcome)
    :proposal(position) => headline(game.proposals[position])
    :traced(id, asked) => inquiry(game, id, asked)
    :unmasked(id, asked) => inquiry(game, id, asked)
      + [run(" {memories[id].holder.title} is unmasked as the meddler!", ink.alarm)]
    :doubt(id) => [
      name(memories[id].holder),
      run(" has a doubt: "),
      quote(memories[id].story),
      run("."),
    ]
  }
}

fn inquiry(game: Village, id: MemoryId, asked: Story) -> Line {
  villager = name(game.chronicle.memories[id].holder)
  [run("You ask "), villager, run(" who told them that "), quote(asked), run(". ")]
    + provenance(game, id)
}

// How a villager came by this memory, which is one step up its family tree.
pub fn provenance(game: Village, id: MemoryId) -> Line {
  // It names the real teller, or says how it began, and gives the words that the villager had.
  claim result.has(quote(game.chronicle.memories[id].story))
  claim match game.chronicle.memories[id].source {
    :told(parent, _) if game.chronicle.memories[parent].holder is :you =>
      result[0].text == "You told "
    :told(parent, _) =>
      result[0] == name(game.chronicle.memories[parent].holder) and result[1].text == " told "
    :saw(_) => result[1].text == " saw it"
    :invented | :slander => result[1].text == " made it up"
  }

  memory = game.chronicle.memories[id]
  source: Line = match memory.source {
    :saw(_) => [name(memory.holder), run(" saw it")]
    :invented | :slander => [name(memory.holder), run(" made it up")]
    :told(_, _) if teller_of(game, id) is :you => [run("You told "), name(memory.holder)]
    :told(_, _) => [name(teller_of(game, id)), run(" told "), name(memory.holder)]
  }

  source + [run(", {calendar.on_date(memory.when)}: \""), quote(memory.story), run("\".")]
}

fn telling(game: Village, id: MemoryId, before: Int, after: Int) -> Line {
  memory = game.chronicle.memories[id]
  opening: Line = [
    run(if game.chronicle.is_lie(id) { "You lie to " } else { "You tell " }),
    name(memory.holder),
    run(": "),
    quote(memory.story),
    run(". "),
  ]
  felt = feeling(memory.holder, memory.story.about, after)
  if after == before {
    return opening + [name(memory.holder), run(" is unmoved, and still "), felt, run(".")]
  }

  opening + [name(memory.holder), run(" goes from {signed(before)} to "), felt, run(".")]
}

fn confrontation(game: Village, id: MemoryId, outcome: Outcome) -> Line {
  memory = game.chronicle.memories[id]
  question: Line = [
    name(memory.holder),
    run(" confronts "),
    name(memory.story.about),
    run(" with the talk that "),
    quote(memory.story),
    run(". "),
  ]
  question + [
    match outcome {
      :owned => run("It isn't denied.")
      :denied => run("It's hotly denied.")
      :exposed => run("It's denied, and you swore to it. You're caught in a lie!", ink.alarm)
    },
  ]
}

pub fn headline(proposal: Proposal) -> Line {
  (suitor, asked) = (name(proposal.suitor), name(proposal.asked))
  heart = run("♥ ", Style { color: :magenta })
  feast = calendar.season(proposal.when).feast
  match (proposal.occasion, proposal.answer.verdict) {
    (:proposal, :yes) => [
      heart,
      suitor,
      run(" proposes, and "),
      asked,
      run(" says yes! They're to wed at the {feast}."),
    ]
    (:proposal, :not_yet(_)) => [
      heart,
      suitor,
      run(" proposes, and "),
      asked,
      run(" says not yet."),
    ]
    (:proposal, _) => [heart, suitor, run(" proposes, and "), asked, run(" says no.")]
    (:altar, :yes) => [heart, suitor, run(" and "), asked, run(" are married at the {feast}!")]
    (:altar, :not_yet(_)) => [
      heart,
      asked,
      run(" tells "),
      suitor,
      run(" not yet, at the {feast}. {delay(proposal.when)}"),
    ]
    (:altar, _) => [heart, asked, run(" jilts "), suitor, run(" at the {feast}!")]
  }
}

fn delay(feast: calendar.Watch) -> Text {
  next = calendar.Season.all.get(Int(calendar.season(feast)) + 1)
    else return "There's no feast left this year."
  "The wedding waits for the {next.feast}."
}

// Why a proposal was made and answered as it was, from what each of them believed at the time.
pub fn explanation(proposal: Proposal) -> List<Line> {
  (answer, asked) = (proposal.answer, proposal.asked)
  needed = signed(proposal.occasion.needed)
  verdict: Line = match answer.verdict {
    :yes => [run("A yes takes {needed}, and "), name(asked), run(" has that.")]
    :not_enough => [run("A yes takes {needed}, and "), name(asked), run(" falls short.")]
    :promised_to(other) => [name(asked), run(" is already pledged to "), name(other), run(".")]
    :prefers(rival) => [name(asked), run(" thinks more of "), name(rival.of), run(".")]
    :not_yet(_) => [
      run("A yes takes {needed}. "),
      name(asked),
      run(" has that, but is held back by doubt:"),
    ]
  }

  var lines: List<Line> = [verdict]
  if answer.verdict is :not_yet(doubts) {
    lines.append(doubts.map(doubt => belief_row("?", doubt)))
  }

  lines + proposal.opinions().flat_map(((who, view)) => reasons(who, view))
}

pub fn reasons(who: Person, view: Opinion) -> List<Line> {
  var lines: List<Line> = [
    [],
    [
      name(who),
      run("'s feeling for "),
      name(view.of),
      run(": "),
      feeling(who, view.of, view.total()),
    ],
  ]
  if view.reasons.is_empty() {
    lines.push([run("     Nothing, seen or heard, that counts either way.", ink.faint)])
  }

  lines + view.reasons.map(reason => belief_row(signed(reason.weight), reason.belief))
}

fn belief_row(mark: Str, belief: Belief) -> Line {
  source: Text = if belief.teller() is some(teller) { "from {teller.title}" } else { "saw it" }
  [
    run("{mark.pad_start(4)} "),
    quote(belief.story),
    run(" ({source}, {calendar.date(belief.when)})", ink.faint),
  ]
}
