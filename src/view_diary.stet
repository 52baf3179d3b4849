// The end of the diary, which is shown under the map.
part of view

// The date, the company and the two rows of keys, which the diary never covers.
const reserved_rows = 4

// What it takes to say that the last watch had more entries than fit.
const overflow_rows = 1

// The last watch's entries, wrapped to the screen. Any reply to her is in the first `reply_rows`.
// `first_note` is where they begin among the notes.
type LastWatch { first_note: Size, rows: List<Line>, reply_rows: Size }

fn LastWatch.new(game: Village, columns: Size) -> LastWatch {
  first_note = game.notes.partition_point(note => note.when < game.now() - 1)
  var last = LastWatch { first_note, rows: [], reply_rows: 0 }
  for note in game.notes[first_note..] {
    wrapped = tui.wrap(diary.line(game, note.entry), columns)
    if note.entry.is_part_of_reply() { last.reply_rows += wrapped.size }
    last.rows.append(wrapped)
  }

  last
}

// The least height at which `fitted_to` keeps the whole reply.
fn LastWatch.height_for_reply(self) -> Size { min(@reply_rows + overflow_rows, @rows.size) }

fn LastWatch.fitted_to(self, height: Size) -> List<Line> {
  if @rows.size <= height { return @rows }
  @rows[..height - overflow_rows] + [[ink.run("… and more, in the notebook.", ink.faint)]]
}

// Until she walks, the diary takes as many of the map's rows as it needs for a reply.
fn diary_pane(app: App, columns: Size, rows: Size) {
  last = LastWatch.new(app.village, columns)
  usual = 7 + (rows - min_rows) / 4
  height = if app.has_walked {
    usual
  } else {
    last.height_for_reply().clamp(usual, rows - reserved_rows)
  }

  ui.canvas(height: :fixed(height), (edit frame) => draw_diary(edit frame, app.village, last))
}

// The last watch's entries, with as many earlier ones as fit above them, dimmed.
fn draw_diary(edit frame: Frame, game: Village, last: LastWatch) {
  fresh = last.fitted_to(frame.rows)
  room = frame.rows - fresh.size
  var earlier = List<Line>()
  for note in game.notes[..last.first_note].last_items(room) {
    faded = diary.line(game, note.entry).map(part => ink.run(part.text, ink.faint))
    earlier.append(tui.wrap(faded, frame.columns))
  }

  for row, line in earlier.last_items(room) + fresh { frame.put_row(0, row, line) }
}
