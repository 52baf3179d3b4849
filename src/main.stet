// matchmaker
//
// Runs the game on the terminal, and keeps it saved.
import cli
import io
import screen_io { ScreenIo }
import settings
import terminal
import extra/term_ui as ui
import ./app { App }
import ./calendar { Year }
import ./chronicle
import ./register
import ./saves
import ./view
import ./village { Village }

// Bring couples together with well-placed gossip. The game saves itself, and goes on where you left
// it.
data Options {
  new: Bool,          // give up the saved year, and begin another
  village: u64?,      // with --new, play village number N instead of a random one
  gentle: Bool,       // with --new, play a year with no meddler, in which doubts hold nobody back
  folder: cli.File?,  // keep the saved game here instead of ~/.local/state/matchmaker
}
  where new or village is none, "--village needs --new, since it replaces the saved year",
    new or not gentle, "--gentle needs --new, since it replaces the saved year"

Options is cli.Cli

// After last winter, nothing happens, is told, is denied or goes in the register outside a watch,
// so the claims of Village.play cover the whole game.
claim never uses chronicle.Chronicle.begin_watch except [Village.new, Village.play]
claim never uses chronicle.Chronicle.happen except [Village.new, Village.play]
claim never uses chronicle.Chronicle.tell except [Village.play]
claim never uses chronicle.Chronicle.invent except [Village.play]
claim never uses chronicle.Chronicle.slander except [Village.play]
claim never uses chronicle.Chronicle.deny except [Village.play]
claim never uses register.Register.betroth except [Village.play]
claim never uses register.Register.marry except [Village.play]
claim never uses register.Register.break_off except [Village.play]

// How long the program has to finish after a signal such as SIGTERM.
const time_to_stop = 5s
const save_delay = 250ms

type Failure { message: LogLine }

// `saved` is the game that the file holds.
type State { app: App, saved: Village? }

fn save_folder(options: Options) -> Path {
  options.folder?.path()
    else settings.path("XDG_STATE_HOME/matchmaker")
    else settings.path("HOME/.local/state/matchmaker")
    else fail Failure { message: "HOME isn't set, so say where to save with --folder" }
}

fn load(file: Path) -> Village? {
  contents = io.read(file) catch io.Error { reason: :missing, .. } { return none }
  saves.decode(contents)
    else fail Failure { message: "the saved game is damaged, and --new will replace it" }
}

fn save_changes(file: Path, edit state: State) {
  if state.saved == state.app.village { return }
  io.save(file, saves.encode(state.app.village))
  state.saved = state.app.village
}

// If saving fails, play goes on under a warning, and it's tried again.
fn autosave(file: Path, edit state: State) {
  if state.saved != state.app.village and ui.every("save", save_delay) {
    state.app.warning.clear()
    save_changes(file, edit state) catch e { state.app.warning = "Not saved: {e}" }
  }
}

// Takes over the terminal, runs the view until it ends, and then puts the terminal back.
fn run_on_screen(file: Path, edit state: State) -> ui.Ending {
  options = ui.Options { uses_mouse: false, uses_alt: false }
  (ending, received) = terminal.full_screen(time_to_stop, screen => with ScreenIo = screen.io() {
    ui.run(edit state, options, (edit draft, edit provider) => with ui.View = edit provider {
      view.show(edit draft.app)
      autosave(file, edit draft)
    })
  }) catch e {
    fail Failure { message: "can't use the terminal: {e}" }
  }

  // If a signal stopped the program, it exits by that signal once main has returned.
  if received is some(signal) { Signals.exit_with_signal(signal) }
  ending
}

fn play(options: Options) -> ui.Ending {
  folder = save_folder(options)
  io.make_folders(folder)

  // Two copies would overwrite each other's year.
  _lock = io.lock("{folder}/", 0s) catch io.Error { reason: :busy, .. } {
    fail Failure { message: "this game is already open in another terminal" }
  }

  file: Path = "{folder}/year.save"
  saved = if options.new { none } else { load(file) }
  year: Year = if options.gentle { :gentle } else { :meddled }
  game = saved else Village.new(options.village else u64(Random.below(1_000_000)), year)
  var state = State { app: App.new(game), saved }
  state.app.is_reading_help = saved is none
  ending = run_on_screen(file, edit state)
  save_changes(file, edit state) catch e { fail Failure { message: "the game wasn't saved: {e}" } }
  ending
}

fn main() -> u8 {
  options = cli.read<Options>("matchmaker") catch e { return cli.report(e) }
  ending = play(options) catch e {
    return match e {
      Failure(failure) => io.report(1, "matchmaker: {failure.message}")
      io.Error(problem) => io.report(1, "matchmaker: {problem}")
      settings.Invalid(problem) => io.report(2, "matchmaker: {problem}")
    }
  }

  match ending {
    :quit => 0
    :interrupted => 130  // as a shell reports Ctrl-C
  }
}
