import ./exchange { Tally }

// Phones 0 to 3 are on antennas 0 to 3, of which the first three are Millbrook's.
fn with_four_calls() -> Network {
  var network = Network(:millbrook)
  for phone in 0..4 { network.dial(phone, AntennaId.of(phone)) }
  network
}

test "cutting the power drops the tower's calls and no others" {
  var network = with_four_calls()
  expect network.obey(:cut_power) == [0, 1, 2]
  expect network.exchange.tally == Tally { dialed: 4, dropped: 3 }
}

test "a fade drops only the calls that haven't moved by its end" {
  var network = with_four_calls()
  expect network.obey(:fade_out).is_empty()
  for now in 1..180 { expect network.tick(now).is_empty() }
  network.hand_over(1, 9)
  expect network.tick(180) == [0, 2]
}

test "a failed antenna drops its calls, and takes no new ones" {
  var network = with_four_calls()
  expect network.break_down(3) == [3]
  network.dial(8, 3)
  network.hand_over(0, 3)
  expect network.exchange.tally == Tally { dialed: 5, dropped: 1, blocked: 1 }
}
