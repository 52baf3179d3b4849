// The questions that lead from a key such as p to something that the matchmaker does.
import ./calendar
import ./diary { Line }
import ./folk { Person, Virtue }
import ./ink { name, run }
import ./story { Story, Topic }
import ./village { Action, Kind, Lead, Village }

pub type Question =
  | whom_to_visit
  | whom_to_ask_about(listener: Person)
  | whom_to_talk_of(listener: Person, Kind)
  | which_story(listener: Person, subject: Person, Kind)
  | whom_to_lie_about(listener: Person)
  | which_topic(listener: Person, subject: Person)
  | toward_whom(listener: Person, subject: Person)
  | how_tall(listener: Person, subject: Person, Topic)
  | whom_to_inquire_about(listener: Person, Inquiry)
  | which_lead(listener: Person, subject: Person, Inquiry)

// "Who told you that?", or "Have it out with them."
pub type Inquiry = source | dispute

pub type Choice = next(Question) | act(Action) | visit(Person)

// An item without a key is chosen with the arrows.
pub data Item { key: Char?, label: Line, choice: Choice }

pub data Menu { title: Text, items: List<Item> }

pub fn key_of(villager: Person) -> Char { Char(villager.name[0]) }

fn digit(position: Size) -> Char? {
  if position < 9 { Char(u8('1' + position)) } else { none }
}

pub fn of(game: Village, question: Question) -> Menu {
  match question {
    :whom_to_visit => Menu {
      title: "Visit whom?",
      items: folk.villagers.map(
        villager => person_item(
          villager,
          game.whereabouts.place_of(villager).phrase,
          :visit(villager),
        )
      ),
    }
    :whom_to_ask_about(listener) => Menu {
      title: "Ask {listener.title} about whom?",
      items: others(listener).map(
        subject => person_item(subject, relation(subject, listener), :act(:ask(listener, subject)))
      ),
    }
    :whom_to_talk_of(listener, kind) => subjects_menu(game, listener, kind)
    :which_story(listener, subject, kind) => stories_menu(game, listener, subject, kind)
    :whom_to_lie_about(listener) => Menu {
      title: "Lie to {listener.title} about whom?",
      items: others(listener).map(
        subject => person_item(
          subject,
          relation(subject, listener),
          :next(:which_topic(listener, subject)),
        )
      ),
    }
    :which_topic(listener, subject) => topics_menu(game, listener, subject)
    :toward_whom(listener, subject) => Menu {
      title: "{subject.title}'s feelings for whom?",
      items: others(subject).map(
        other => person_item(
          other,
          if other == listener { "your listener" } else { "" },
          :next(:how_tall(listener, subject, :feeling(other))),
        )
      ),
    }
    :how_tall(listener, subject, topic) => lies_menu(listener, subject, topic)
    :whom_to_inquire_about(listener, inquiry) => inquiry_menu(game, listener, inquiry)
    :which_lead(listener, subject, inquiry) => leads_menu(game, listener, subject, inquiry)
  }
}

// What to tell the player, if the question's menu has nothing in it.
pub fn why_empty(question: Question) -> Text {
  match question {
    :whom_to_inquire_about(listener, :dispute) =>
      "You know of no hearsay that {listener.title} could put to anybody here."
    :whom_to_inquire_about(listener, :source) =>
      "You know of no story that {listener.title} has. Listen to them first."
    else => "You have nothing of the kind to tell yet. Listen to people first."
  }
}

fn others(villager: Person) -> List<Person> { folk.villagers.filter(other => other != villager) }

fn person_item(villager: Person, remark: Str, choice: Choice) -> Item {
  Item {
    key: key_of(villager),
    label: [run(villager.title.pad_end(6), ink.of_person(villager)), run(remark, ink.faint)],
    choice,
  }
}

fn relation(subject: Person, listener: Person) -> Text {
  if subject.is_kin(listener) {
    "the {subject.trade}, {listener.title}'s kin"
  } else {
    "the {subject.trade}"
  }
}

// Reminds the player of what the listener prizes, once they've confided it.
fn wish_reminder(game: Village, listener: Person) -> Text {
  if not game.knows_wish_of(listener) { return "" }
  " ({listener.title} wants somebody {game.nature_of(listener).prizes.adjective})"
}

fn subjects_menu(game: Village, listener: Person, kind: Kind) -> Menu {
  var items = List<Item>()
  for subject in others(listener) {
    count = game.stock(subject, kind).size
    if count == 0 { continue }
    items.push(
      person_item(
        subject,
        count.with_noun("story", "stories"),
        :next(:which_story(listener, subject, kind)),
      )
    )
  }

  title: Text = match kind {
    :praise => "Praise whom to {listener.title}?"
    :secret => "Whose secret will you tell {listener.title}?"
  }

  Menu { title, items }
}

fn stories_menu(game: Village, listener: Person, subject: Person, kind: Kind) -> Menu {
  var items = List<Item>()
  for position, id in game.stock(subject, kind) {
    items.push(Item {
      key: digit(position),
      label: diary.sourced_story(game, id),
      choice: :act(:pass_on(listener, id)),
    })
  }

  Menu { title: "Tell {listener.title} what?{wish_reminder(game, listener)}", items }
}

fn topics_menu(game: Village, listener: Person, subject: Person) -> Menu {
  var items = List<Item>()
  for virtue in Virtue.all {
    // Which tale comes to mind changes from watch to watch.
    tales = story.tales_of(virtue)
    topic: Topic = :deed(tales[(game.now() + Int(subject)) % tales.size])
    label: Line = [run("That "), name(subject), run(" is {virtue.adjective}, or {virtue.opposite}")]
    items.push(Item {
      key: digit(items.size),
      label,
      choice: :next(:how_tall(listener, subject, topic)),
    })
  }

  label: Line = [run("That "), name(subject), run(" loves or loathes somebody")]
  items.push(Item { key: digit(items.size), label, choice: :next(:toward_whom(listener, subject)) })
  Menu { title: "What sort of lie?{wish_reminder(game, listener)}", items }
}

fn lies_menu(listener: Person, subject: Person, topic: Topic) -> Menu {
  var items = List<Item>()
  for tone in [3, 2, 1, -1, -2, -3] {
    told = Story { about: subject, topic, tone }
    risk = ["seldom checked", "often checked", "usually checked"][tone.abs() - 1]
    label: Line = [diary.strength(tone), diary.quote(told), run(" ({risk})", ink.faint)]
    items.push(Item { key: digit(items.size), label, choice: :act(:lie(listener, told)) })
  }

  Menu { title: "Swear to {listener.title} that…", items }
}

fn leads_for(game: Village, listener: Person, inquiry: Inquiry) -> List<Lead> {
  if inquiry is :source { game.leads(listener) } else { game.disputes(listener) }
}

fn inquiry_menu(game: Village, listener: Person, inquiry: Inquiry) -> Menu {
  leads = leads_for(game, listener, inquiry)
  var items = List<Item>()
  for subject in Person.all {
    count = leads.count(lead => lead.story.about == subject)
    if count == 0 { continue }
    items.push(
      person_item(
        subject,
        count.with_noun("story", "stories"),
        :next(:which_lead(listener, subject, inquiry)),
      )
    )
  }

  title: Text = match inquiry {
    :source => "Ask {listener.title} who told them a story of whom?"
    :dispute => "With whom should {listener.title} have it out?"
  }

  Menu { title, items }
}

fn leads_menu(game: Village, listener: Person, subject: Person, inquiry: Inquiry) -> Menu {
  var items = List<Item>()
  for lead in leads_for(game, listener, inquiry).filter(lead => lead.story.about == subject) {
    action: Action = if inquiry is :source {
      :trace(listener, lead)
    } else {
      :have_out(listener, lead.id)
    }

    items.push(Item { key: digit(items.size), label: lead_label(lead), choice: :act(action) })
  }

  title: Text = match inquiry {
    :source => "Ask {listener.title} who told them that…"
    :dispute => "Have {listener.title} ask {subject.title} if it's true that…"
  }

  Menu { title, items }
}

fn lead_label(lead: Lead) -> Line {
  [
    diary.strength(lead.story.tone),
    diary.quote(lead.story),
    run(" ({lead.clue.words}, {calendar.date(lead.when)})", ink.faint),
  ]
}
