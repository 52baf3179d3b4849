// The line under the map, which says who is with the matchmaker.
part of view

// A crowd takes the room of the companion's habit, and then of the others' names, but never of the
// trust.
fn company_line(app: App, columns: Size) -> Line {
  if not app.notice.is_empty() { return [ink.run(app.notice, ink.key)] }
  companion = app.companion() else return [ink.run("You're alone {app.village.here().phrase}.")]
  trust = "· {companion.title} {diary.trust_in_words(app.village.mind_of(companion).trust())}"
  names = company_names(app.village, companion, uses_initials: false)
  for ending in ["{trust}, and {companion.tongue.description}.", "{trust}."] {
    line = names + [ink.run(ending, ink.faint)]
    if line.sum(part => part.text.char_count()) <= columns { return line }
  }

  company_names(app.village, companion, uses_initials: true) + [ink.run("{trust}.", ink.faint)]
}

fn company_names(game: Village, companion: Person, uses_initials: Bool) -> Line {
  var line: Line = [ink.run("{game.here().title}: ")]
  for person in game.company() {
    label = if uses_initials and person != companion { person.title[..1] } else { person.title }
    line.push(ink.run(label, Style { ..ink.of_person(person), reverse: person == companion }))
    line.push(ink.run(" "))
  }

  line
}
