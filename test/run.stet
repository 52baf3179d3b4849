// Plays the built program, PROGRAM, on a terminal of its own: a visit, a restart, a question, the
// rest of the year and a rumor's family tree.
import exec
import settings
import tasks
import extra/tui

// `screen` is a terminal emulator, on which the program's output is played.
type Game { child: exec.Child, screen: tui.Pane }

fn Game.start() -> Game {
  program = settings.program("PROGRAM") else panic("PROGRAM isn't set")
  options = exec.Start {
    input: :terminal,
    output: :terminal,
    rows: 24,
    columns: 80,
    // A script starts in an empty folder, so this is a new game the first time.
    settings: [exec.EnvVar { name: "XDG_STATE_HOME", value: "state" }],
    input_permit: exec.any_input(),
  }

  :started(child) = exec.start(program, options) else panic("it didn't start")
  Game { child, screen: tui.Pane.new(80, 24, 0) }
}

// Types the keys, and waits for the screen to show the text.
fn Game.press(edit self, keys: Str, text: Str) {
  terminal = Exec.stream(@child, :input) else panic("it has no terminal")
  terminal.add(keys.bytes)
  while not @screen.frame(0).text().contains(text) {
    output = tasks.limit_waits(30s, () => terminal.next()) catch _ { none }
    _ = @screen.push(output else panic("it didn't show {text}, but {@screen.frame(0).text()}"))
  }
}

fn Game.quit(edit self) {
  terminal = Exec.stream(@child, :input) else panic("it has no terminal")
  terminal.add("q".bytes)

  // Read to the end, since it can't end while the terminal's buffer is full.
  while tasks.limit_waits(30s, () => terminal.next()) is not none {}
  if not exec.wait_for_end(@child) is :exited(0) { panic("it didn't end cleanly") }
}

fn main() {
  var game = Game.start()
  game.press("", "You have one year")
  game.press("\rval", "Ada confides")
  game.quit()

  game = Game.start()
  game.press("", "Spring 1, noon")
  game.press("", "Ada confides")
  game.press("vapd1", "You tell Ada: Dunn ")
  game.press("vawd", "Ask Ada who told them that")
  game.press("1", "Spring 2, morning")

  // Enter dismisses any news of proposals, and Space does nothing once the year is over.
  game.press(" {"\r".repeat(8)}".repeat(110), "that you hoped for")
  game.press("", "The meddler was ")

  // The one rumor that she told is sure to begin with a truth, where another might be a slander.
  game.press("2y", "only those that you told")
  game.press("\r", "The truth: ")
  game.quit()
}
