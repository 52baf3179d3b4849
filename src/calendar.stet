// The village's year. Time is counted in watches, three to a day.

pub const watches_per_day = 3
pub const days_per_season = 9
pub const watches_per_season = watches_per_day * days_per_season

// The watches before this one are last winter's, in which the village got its old grudges.
pub const year_start = 36
pub const year_end = year_start + 4 * watches_per_season

pub type Watch = Int where 0 <= it <= year_end

// A gentle year has no meddler, and nobody is held back by a doubt in it.
pub type Year = gentle | meddled

pub type Hour = morning | noon | evening

pub table Season | title: Str | feast: Str {
  spring         | "Spring"   | "May Feast"
  summer         | "Summer"   | "Midsummer Fair"
  autumn         | "Autumn"   | "Harvest Home"
  winter         | "Winter"   | "Yule Feast"
}

pub fn hour(watch: Watch) -> Hour { Hour.all[watch % watches_per_day] }

pub fn season(watch: Watch) -> Season {
  if watch < year_start or watch == year_end { return :winter }
  Season.all[(watch - year_start) / watches_per_season]
}

// Counts from 1 in each season.
fn day_of_season(watch: Watch) -> Int {
  (watch - year_start).floor_mod(watches_per_season) / watches_per_day + 1
}

// Each season ends with a feast, on its last evening.
pub fn is_feast(watch: Watch) -> Bool {
  watch >= year_start and day_of_season(watch) == days_per_season and hour(watch) is :evening
}

pub fn date(watch: Watch) -> Text {
  if watch < year_start { return "last winter" }
  if watch == year_end { return "Year's end" }
  "{season(watch).title} {day_of_season(watch)}"
}

pub fn date_and_hour(watch: Watch) -> Text {
  if year_start <= watch < year_end { "{date(watch)}, {hour(watch).name}" } else { date(watch) }
}

// As it's said in a sentence.
pub fn on_date(watch: Watch) -> Text {
  if watch < year_start { date(watch) } else { "on {date_and_hour(watch)}" }
}

pub fn feast_notice(watch: Watch) -> Text {
  feast = season(watch).feast
  match days_per_season - day_of_season(watch) {
    0 => "{feast} tonight"
    1 => "{feast} tomorrow"
    days => "{feast} in {days} days"
  }
}

expect date_and_hour(year_start - 1) == "last winter"
expect date_and_hour(year_start) == "Spring 1, morning"
expect date_and_hour(year_start + watches_per_season + 4) == "Summer 2, noon"
expect date_and_hour(year_end - 1) == "Winter 9, evening"
expect feast_notice(year_start) == "May Feast in 8 days"

test "there are four feasts, and the last one ends the year" {
  var feasts = List<Int>()
  for watch in 0..=year_end {
    if is_feast(watch) { feasts.push(watch - year_start) }
  }

  expect feasts == [26, 53, 80, 107] and is_feast(year_end - 1)
}
