// How the console writes its figures.
import ./model/antenna { decibels_per_step, full_power }

pub fn power_text(power: Int) -> Text {
  if power == 0 { return "Off" }
  if power == full_power { "Full" } else { "−{(full_power - power) * decibels_per_step} dB" }
}

pub fn clock_text(seconds: Int) -> Text { "{seconds / 60}:{(seconds % 60).zero_pad(2)}" }

// Every hectare shows, so that a small loss is never rounded away.
pub fn area_text(cells: Int) -> Text { "{cells / 100}.{(cells % 100).zero_pad(2)} km²" }

expect clock_text(0) == "0:00" and clock_text(3725) == "62:05"
expect area_text(1) == "0.01 km²" and area_text(1250) == "12.50 km²"
expect [0, 1, 29, 30].map(power_text) == ["Off", "−58 dB", "−2 dB", "Full"]
