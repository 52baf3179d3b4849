// The state of the interface, and what the player can do to it.
import ./calendar
import ./folk { Person, Place, Whereabouts }
import ./map
import ./menu { Choice, Question }
import ./notebook { Entry }
import ./rumors { Rumor }
import ./village { Action, Village }

pub table Tab | title: Str {
  reckoning   | "The year"
  rumors      | "Rumors"
  people      | "People"
  diary       | "Diary"
  proposals   | "Proposals"
}

pub type RumorFilter = every_rumor | hers | about(Person)

pub data App {
  village: Village,
  // Whom the matchmaker would like to talk to. See `companion`.
  chosen: Person? = none,
  // Where everybody was before they started walking.
  set_out_from: Whereabouts,
  frames_walked: Int = map.walk_frames,
  // Whether the matchmaker has walked since the last watch. Until then, a long reply may cover part
  // of the map.
  has_walked: Bool = false,
  // Whether watches are going by without the player.
  is_time_running: Bool = false,
  // The entries of the diary that have yet to be announced, the earliest first.
  tidings: List<Entry> = [],
  // The menus that are open, of which the last is showing, and its selected item.
  questions: List<Question> = [],
  selected: Size = 0,
  // Why the last key was refused, if it was.
  notice: Text = "",
  is_reading_help: Bool = false,
  // Shown for as long as the game can't be saved.
  warning: Text = "",
  // The notebook's page, if it's open, and whom its page of people is about.
  tab: Tab? = none,
  studied: Person = :ada,
  // Which rumors are listed, which of them is selected, and the selected row of its tree if that's
  // open.
  rumor_filter: RumorFilter = :every_rumor,
  rumor: Size = 0,
  branch: Size? = none,
}

pub fn App.new(take game: Village) -> App {
  // A save doesn't say whether she has walked, so this goes by whether she's still where she spent
  // the last watch.
  has_walked = game.here() != game.chronicle.place_of(:you)
  var app = App { set_out_from: game.whereabouts, has_walked, village: game }
  if app.village.is_over() { app.open_notebook() }
  app
}

// Whom the matchmaker is talking to.
pub fn App.companion(self) -> Person? {
  company = @village.company()
  if @chosen is some(person) and company.has(person) { person } else { company.first() }
}

pub fn App.turn_to_next(edit self) {
  current = @companion() else return
  company = @village.company()
  @chosen = company.first_where(person => Int(person) > Int(current)) else company.first()
}

pub fn App.is_anybody_walking(self) -> Bool { @frames_walked < map.walk_frames }

fn App.set_out(edit self) {
  @set_out_from = @village.whereabouts
  @frames_walked = 0
}

pub fn App.walk_to(edit self, place: Place) {
  @set_out()
  @has_walked = true
  @village.walk_to(place)
}

pub fn App.play(edit self, action: Action) {
  // Each exposure, unmasking and answer that the watch adds to the diary is announced, in the
  // diary's order, and nothing else is.
  claim @tidings
    == old @tidings
      + @village.notes[(old @village).notes.size..]
        .filter(note => note.entry is :confrontation(_, :exposed) | :unmasked(_, _) | :proposal(_))
        .map(note => note.entry)

  @chosen = @companion()
  @set_out()
  @has_walked = false
  notes_before = @village.notes.size
  @village.play(action)
  for note in @village.notes[notes_before..] {
    if note.entry is :proposal(_) | :confrontation(_, :exposed) | :unmasked(_, _) {
      @tidings.push(note.entry)
    }
  }

  if @village.is_over() { @open_notebook() }

  if not @tidings.is_empty() or calendar.is_feast(@village.now()) or @village.is_over() {
    @is_time_running = false
  }
}

// Returns the companion if they're willing to talk, and otherwise tells the player what's wrong.
pub fn App.listener(edit self) -> Person? {
  person = @companion() else {
    @notice = "There's nobody here to talk to. Press v to visit somebody."
    return none
  }

  if @village.objection(:listen(person)) is :no_trust {
    @notice = "{person.title} has seen you caught in too many lies, and turns away."
    return none
  }

  person
}

// The same, if they also trust her enough to be questioned.
pub fn App.confidant(edit self) -> Person? {
  person = try @listener()
  if @village.objection_to_inquiry(person) is :too_little_trust {
    @notice = "{person.title} distrusts you, and won't do that for you."
    return none
  }

  person
}

pub fn App.choose(edit self, choice: Choice) {
  @selected = 0
  match choice {
    :next(question) => if menu.of(@village, question).items.is_empty() {
      @notice = menu.why_empty(question)
    } else {
      @questions.push(question)
    }
    :act(action) => {
      @questions.clear()
      @play(action)
    }
    :visit(villager) => {
      @questions.clear()
      @walk_to(@village.whereabouts.place_of(villager))
      @chosen = villager
    }
  }
}

pub fn App.go_back(edit self) {
  @selected = 0
  _ = @questions.pop()
}

// The truth is kept back until the year is over.
pub fn App.tabs(self) -> List<Tab> {
  Tab.all.filter(tab => @village.is_over() or tab is not :reckoning | :rumors)
}

pub fn App.listed_rumors(self) -> List<Rumor> {
  rumors.all(@village.chronicle).filter(rumor => match @rumor_filter {
    :every_rumor => true
    :hers => rumor.is_hers
    :about(villager) => rumor.versions.any(version => version.mentions(villager))
  })
}

// Choosing the same filter again turns it off.
pub fn App.filter_rumors(edit self, filter: RumorFilter) {
  @rumor_filter = if filter == @rumor_filter { :every_rumor } else { filter }
  @rumor = 0
}

pub fn App.open_notebook(edit self) {
  @tab = @tabs()[0]
  if (@chosen else @companion()) is some(person) { @studied = person }
}

pub fn App.turn_page(edit self, step: Int) {
  tabs = @tabs()
  at = tabs.find_where(tab => tab == @tab) else return
  @tab = tabs[(at + step).floor_mod(tabs.size)]
}
