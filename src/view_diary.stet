// The end of the diary, which is shown under the map.
part of view

// Until she walks, the diary takes as many of the map's rows as it needs for the last watch's
// reply, which is first among its entries.
fn diary_rows(app: App, columns: Size, rows: Size) -> Size {
  usual = 7 + (rows - min_rows) / 4
  if app.has_walked { return usual }

  game = app.village
  fresh = game.notes.filter(note => note.when == game.now() - 1)
  reply = fresh.filter(note => note.entry.is_part_of_reply())
  reply_rows = reply.sum(note => tui.wrap(diary.line(game, note.entry), columns).size)

  // One more row says that there's other talk. The date, the company and the keys keep their four.
  needed = reply_rows + if fresh.size > reply.size { 1 } else { 0 }
  min(max(usual, needed), rows - 4)
}

// The last watch's entries, with as many earlier ones as fit above them, dimmed.
fn draw_diary(edit frame: Frame, game: Village) {
  var fresh = List<Line>(), earlier = List<Line>()
  for note in game.notes {
    if note.when == game.now() - 1 {
      fresh.append(tui.wrap(diary.line(game, note.entry), frame.columns))
    }
  }

  for note in game.notes.filter(note => note.when < game.now() - 1).last_items(frame.rows) {
    faded = diary.line(game, note.entry).map(part => ink.run(part.text, ink.faint))
    earlier.append(tui.wrap(faded, frame.columns))
  }

  if fresh.size > frame.rows {
    fresh.truncate(frame.rows - 1)
    fresh.push([ink.run("… and more, in the notebook.", ink.faint)])
  }

  for row, line in earlier.last_items(frame.rows - fresh.size) + fresh {
    frame.put_row(0, row, line)
  }
}
