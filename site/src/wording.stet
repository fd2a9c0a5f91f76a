// How the console writes its figures.
import ./model/antenna { decibels_per_step, full_power }
import ./model/census { Headcount }

pub fn power_text(power: Int) -> Text {
  if power == 0 { return "Off" }
  if power == full_power { "Full" } else { "−{(full_power - power) * decibels_per_step} dB" }
}

pub fn clock_text(seconds: Int) -> Text { "{seconds / 60}:{(seconds % 60).zero_pad(2)}" }

// Every hectare shows, so that a small loss is never rounded away.
pub fn area_text(cells: Int) -> Text { "{cells / 100}.{(cells % 100).zero_pad(2)} km²" }

// Nor is a small number of people.
pub fn headcount_text(count: Headcount) -> Text {
  if 0 < count < census.samples { "under 1" } else { "{census.whole_people(count)}" }
}

pub fn people_text(count: Headcount) -> Text {
  noun = if count > 0 and census.whole_people(count) <= 1 { "person" } else { "people" }
  "{headcount_text(count)} {noun}"
}

expect clock_text(0) == "0:00" and clock_text(3725) == "62:05"
expect area_text(1) == "0.01 km²" and area_text(1250) == "12.50 km²"
expect [0, 1, 29, 30].map(power_text) == ["Off", "−58 dB", "−2 dB", "Full"]

expect [0, 1, 49, 50, 74, 75, 4524, 4525].map(people_text) == [
  "0 people", "under 1 person", "under 1 person", "1 person", "1 person", "2 people", "90 people",
  "91 people",
]
