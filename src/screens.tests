// Plays the game by its keys and reads its screen, for the tests of any subject.
import extra/term_ui as ui
import ./app { App }
import ./calendar
import ./diary
import ./folk { Person }
import ./menu
import ./phrases
import ./saves
import ./texts { text_of, words_of }
import ./view
import ./village { Village }

pub const down = "\x1b[B"

// The game on a screen, with no terminal.
pub data Table { app: App, session: ui.Session }

pub fn Table.new(take game: Village, size: (Int, Int) = (80, 24)) -> Table {
  Table { app: App.new(game), session: ui.Session.new(size) }
}

// The same game, after it has been saved and opened again.
pub fn Table.reopened(self, size: (Int, Int) = (80, 24)) -> Table {
  Table.new(saves.decode(saves.encode(@app.village)) else panic("it didn't load"), size)
}

// Returns the text on the screen after these keys are typed.
pub fn Table.press(edit self, keys: Str) -> Text {
  @session.send_keys(keys, uses_alt: false)
  edit app = @app
  frame = @session.render((edit provider) => with ui.View = edit provider { view.show(edit app) })
  frame.text()
}

// Dismisses every announcement.
pub fn Table.dismiss(edit self) {
  while not @app.tidings.is_empty() { _ = @press("\r") }
}

// Lets the watches go by, without walking, and dismisses each announcement.
pub fn Table.wait_until(edit self, watch: calendar.Watch) {
  while @app.village.now() < watch or not @app.tidings.is_empty() {
    _ = @press(if @app.tidings.is_empty() { " " } else { "\r" })
  }
}

pub fn Table.wait(edit self, watches: Size) { @wait_until(@app.village.now() + watches) }

// In the gentle year of village 1.
pub fn screen_after(keys: Str) -> Text {
  var game = Table.new(Village.new(1, :gentle))
  game.press(keys)
}

// The words inside the dialog, whichever rows they're on.
pub fn words_of_dialog(screen: Str) -> Text {
  rows = screen.lines().filter_map(row => (try row.cut_text("│").1).cut_text("│").0.cut_text("┃").0)
  words_of(rows.join(" "))
}

// Chooses the first item of the open menu that has these words, and returns the screen's words.
pub fn Table.pick(edit self, words: Str) -> Text {
  question = @app.questions.last() else panic("no menu is open")
  at = menu.of(@app.village, question).items.find_where(item => text_of(item.label).contains(words))
    else panic("the menu doesn't offer {words}")
  words_of(@press("{down.repeat(at)}\r"))
}

// The items of the menu that these keys open, which is then closed.
fn Table.menu_after(edit self, keys: Str) -> List<menu.Item> {
  _ = @press(keys)
  items = menu.of(@app.village, @app.questions.last() else panic("no menu is open")).items
  @app.questions.clear()
  items
}

// The rows of such a menu of stories, without their strengths.
pub fn Table.offers(edit self, keys: Str) -> List<Text> {
  @menu_after(keys).map(item => text_of(item.label[1..]))
}

// Who is on such a menu of people.
pub fn Table.subjects_offered(edit self, keys: Str) -> List<Person> {
  items = @menu_after(keys)
  Person.all.filter(person => items.any(item => item.key == menu.key_of(person)))
}

// Types keys that ask a villager about somebody, and returns the diary's lines of the reply.
pub fn Table.reply_to(edit self, keys: Str) -> List<Text> {
  first = @app.village.notes.size
  _ = @press(keys)
  @app.village.notes[first..]
    .filter(
      note => note.entry is :opinion(_, _, _)
        | :admitted(_)
        | :gave_reason(_, _)
        | :wish(_, _)
        | :doubt(_)
    )
    .map(note => text_of(diary.line(@app.village, note.entry)))
}

pub fn Table.secrets_of(self, subject: Person) -> List<Text> {
  game = @app.village
  game.stock(subject, :secret).map(id => phrases.clause(game.chronicle.memories[id].story))
}

// Opens the family tree of the rumor that began in these words.
pub fn Table.open_tree(edit self, date: Str, words: Str) {
  position = @app.listed_rumors().find_where(
    rumor => calendar.date(rumor.when) == date and phrases.clause(rumor.versions[0]) == words
  ) else panic("there's no such rumor")
  _ = @press("2{down.repeat(position)}\r")
}

// Cora is in love with Finn, and has two doubts of him.
pub fn cora_in_love(size: (Int, Int) = (80, 24)) -> Table {
  var game = Table.new(Village.new(37, :meddled), size)
  game.wait_until(calendar.year_start + 23)
  game
}

// Ada and Finn have each been told a fine lie of the other.
pub fn ada_and_finn() -> Table {
  var game = Table.new(Village.new(0, :meddled))
  _ = game.press("vaff31vffa41")
  game
}
