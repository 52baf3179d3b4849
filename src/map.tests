fn drawn(size: (Int, Int), to: Whereabouts, frames_walked: Int) -> Text {
  var frame = Frame.new(size)
  draw(edit frame, Scene {
    watch: calendar.year_start,
    from: Whereabouts.at_home(),
    to,
    frames_walked,
  })

  frame.text()
}

test "every place is labeled with its key, and everybody is named at home" {
  text = drawn(each((80, min_rows), (131, 30)), Whereabouts.at_home(), walk_frames)
  expect Place.all.all(place => text.contains("{key_of(place)} {place.title}"))
  expect Person.all.all(person => text.contains(short_name(person)))
}

test "a crowd is shown by initials" {
  feast = Whereabouts { places: [Place.green; folk.head_count] }
  expect drawn((80, min_rows), feast, walk_frames).contains("ABCDEFGHIJKL@")
}

test "somebody on their way is seen in the street" {
  var to = Whereabouts.at_home()
  to.move(:ada, :yew)
  halfway = drawn((80, min_rows), to, walk_frames / 2)
  expect halfway.contains("░A░") and not halfway.contains("Ada")
}

test "an arrow leads to the next place, and stops at the edge" {
  expect beside(:well, 1, 0) == :brook
    and beside(:well, 0, 1) == :green
    and beside(:mill, -1, -1) == :mill
}
