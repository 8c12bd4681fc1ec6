// The farm's year, which starts at sowing and has four seasons of twelve weeks.

pub const weeks_in_season = 12
pub const weeks_in_year = 48

pub type Week = Int where 0 <= it < weeks_in_year

pub table Season | title: Str {
  spring         | "Spring"
  summer         | "Summer"
  autumn         | "Autumn"
  winter         | "Winter"
}

pub fn season_of(week: Week) -> Season { Season.all[week / weeks_in_season] }

// A week's name in six columns, such as "Sum 7".
pub fn short_name(week: Week) -> Text {
  "{season_of(week).title[..3]} {week % weeks_in_season + 1}"
}

pub fn long_name(week: Week) -> Text { "{season_of(week).title} week {week % weeks_in_season + 1}" }

test short_name {
  0  => "Spr 1"
  11 => "Spr 12"
  12 => "Sum 1"
  47 => "Win 12"
}

expect long_name(25) == "Autumn week 2"
