// These tests run the real main on a simulated machine, where waiting takes no time.
import sim
import tasks
import extra/tui
import server/scenarios {
  HostProcess, becomes_true, read_file, read_file_bytes, run_command, start_command, write_file,
}

const new_game = "--folder games --new --village 1"
const old_game = "--folder games"
const save_file = "games/year.save"

fn screen(game: HostProcess) -> Text {
  var pane = tui.Pane.new(80, 24, 0)
  _ = pane.push(game.terminal_output().bytes)
  pane.frame(0).text()
}

// Types the keys, and waits for the screen to show the text.
fn press(game: HostProcess, keys: Str, expected: Str) {
  game.type_text(keys)
  expect becomes_true(2s, () => screen(game).contains(expected))
}

fn start(arguments: Str) -> HostProcess {
  game = start_command(arguments, has_terminal: true)
  press(game, "", "Spring")
  if arguments == new_game {
    press(game, "", "You have one year")
    press(game, "\r", "3 Well")
  }

  game
}

fn saved_game() -> Village? { saves.decode(try read_file_bytes(save_file)) }

fn after_waiting(watches: Int) -> Village {
  var game = Village.new(1, :meddled)
  for _ in 0..watches { game.play(:wait) }
  game
}

test "however it's stopped, the game is saved and goes on where it was" with scenarios {
  way = each("q", "Ctrl-C", "SIGTERM", "SIGHUP")
  scenarios.run(main, autostart: false, () => {
    first = start(new_game)
    press(first, "   ", "Spring 2, morning")
    match way {
      "q" => first.type_text("q")
      "Ctrl-C" => first.type_text("\x03")
      "SIGTERM" => first.signal(:term)
      else => first.signal(:hup)
    }

    code = first.wait_for_exit(10s)
    expect code == match way {
      "q" => 0
      "Ctrl-C" => 130
      "SIGTERM" => 143
      else => 129
    }

    expect saved_game() == after_waiting(3)

    second = start(old_game)
    press(second, " ", "Spring 2, noon")
    second.type_text("q")
    expect second.wait_for_exit(10s) == 0 and saved_game() == after_waiting(4)
  })
}

test "a year has a meddler, unless it's begun with --gentle" with scenarios {
  (options, year) =
    each(("", Year.meddled), ("--new", Year.meddled), ("--new --gentle", Year.gentle))
  scenarios.run(main, autostart: false, () => {
    game = start_command("--folder games {options}".trim(), has_terminal: true)
    press(game, "", "You have one year")
    game.type_text("q")
    expect game.wait_for_exit(10s) == 0 and saved_game()?.year() == year
  })
}

test "it saves as it goes, so a power cut loses only the last moment" with scenarios {
  scenarios.run(main, autostart: false, () => {
    press(start(new_game), "  ", "Spring 1, evening")
    _ = tasks.sleep(1s)
    scenarios.power_loss()
    expect saved_game() == after_waiting(2)
  })
}

test "a crash or a failing disk leaves the old year or the new one" with scenarios {
  scenarios.run(
    main,
    autostart: false,
    files: [(save_file, saves.encode(after_waiting(1)))],
    () => {
      simulate(() => {
        game = start_command(old_game, has_terminal: true)
        game.type_text(" q")
        if game.wait_for_exit(1m) is none { game.signal(:kill) }
      })

      expect saved_game() == after_waiting(1) or saved_game() == after_waiting(2)
    },
  )
}

test "a second copy can't overwrite the first one's year" with scenarios {
  scenarios.run(main, autostart: false, () => {
    first = start(new_game)
    second = start_command("--folder games --new", has_terminal: true)
    press(first, " ", "Spring 1, noon")
    expect second.wait_for_exit(10s) == 1
    expect (second.terminal_output() + second.stderr()).contains("already open")
    first.type_text("q")
    expect first.wait_for_exit(10s) == 0 and saved_game() == after_waiting(1)
  })
}

test "a damaged save is reported and left alone" with scenarios {
  scenarios.run(main, autostart: false, files: [(save_file, "shopping list")], () => {
    result = run_command(old_game)
    expect result.exit_code == 1 and result.stderr.contains("damaged")
    expect read_file(save_file) == "shopping list"
  })
}

test "a full disk is shown during play, and reported at the end" with scenarios {
  scenarios.run(main, autostart: false, () => {
    game = start(new_game)
    scenarios.main_host().edit_disk((edit disk) => disk.free_bytes = 0)
    press(game, " ", "Not saved")
    game.type_text("q")
    expect game.wait_for_exit(10s) == 1
  })
}

test "without a terminal, or with a village but no --new, the saved year is left alone"
    with scenarios {
  scenarios.run(main, autostart: false, () => {
    write_file(save_file, saves.encode(after_waiting(1)))
    result = run_command(new_game)
    expect result.exit_code == 1 and result.stderr.contains("can't use the terminal")
    expect run_command("--folder games --village 2").exit_code == 2
    expect run_command("--folder games --gentle").exit_code == 2
    expect saved_game() == after_waiting(1)
  })
}
