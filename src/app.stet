// The state of the interface, and what the player can do to it.
import ./folk { Person, Place, Whereabouts }
import ./map
import ./village { Action, Village }

pub data App {
  village: Village,
  // Whom the matchmaker would like to talk to. See `companion`.
  chosen: Person? = none,
  // Where everybody was before they started walking.
  set_out_from: Whereabouts,
  frames_walked: Int = map.walk_frames,
}

pub fn App.new(take game: Village) -> App { App { set_out_from: game.whereabouts, village: game } }

// Whom the matchmaker is talking to.
pub fn App.companion(self) -> Person? {
  company = @village.company()
  if @chosen is some(person) and company.has(person) { person } else { company.first() }
}

pub fn App.turn_to_next(edit self) {
  current = @companion() else return
  company = @village.company()
  @chosen = company.first_where(person => Int(person) > Int(current)) else company.first()
}

pub fn App.is_anybody_walking(self) -> Bool { @frames_walked < map.walk_frames }

fn App.set_out(edit self) {
  @set_out_from = @village.whereabouts
  @frames_walked = 0
}

pub fn App.walk_to(edit self, place: Place) {
  @set_out()
  @village.walk_to(place)
}

pub fn App.play(edit self, action: Action) {
  if @village.objection(action) is not none { return }
  @chosen = @companion()
  @set_out()
  @village.play(action)
}
