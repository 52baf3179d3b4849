// The watches that tests wait for.
import ./calendar

pub const summer_1 = calendar.year_start + calendar.watches_per_season
pub const may_feast = summer_1 - 1
