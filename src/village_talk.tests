// Listening and passing on, and what the village won't let her do.
import ./players { entries_from, visit }

test "the matchmaker can talk only to somebody who's there, and only from her own memory" {
  var village = Village.new(1, :gentle)
  visit(edit village, :ada)
  expect village.objection(:listen(:ada)) is none and village.objection(:listen(:bram)) == :not_here
  expect village.objection(:listen(:you)) == :not_here
  expect village.objection(:ask(:ada, :ada)) == :about_themselves
  expect village.objection(:pass_on(:ada, each(0, 1_000_000))) == :not_her_memory
  expect players.year_of(1, [], :gentle).objection(:wait) == :year_is_over
}

test "a villager confides their wish first, and then their secrets" {
  var village = Village.new(1, :gentle)
  expect entries_from(edit village, :ada, :listen(:ada))[0]
    == :wish(:ada, village.nature_of(:ada).prizes)
  for tone in [3, -2] {
    :confided(id) = entries_from(edit village, :ada, :listen(:ada))[0] else panic("no secret")
    expect village.chronicle.memories[id].story.tone == tone
      and village.stock(:ada, :secret).has(id)
  }

  expect not entries_from(edit village, :ada, :listen(:ada)).any(entry => entry is :confided(_))
}

test "praise raises the listener's opinion once" {
  var village = Village.new(1, :gentle)
  praise = village.stock(:finn, :praise)[0]
  :told(_, before, after) =
    entries_from(edit village, :ada, :pass_on(:ada, praise))[0] else panic("not told")
  expect after > before
  :told(_, once, twice) =
    entries_from(edit village, :ada, :pass_on(:ada, praise))[0] else panic("not told")
  expect twice == once
}
