fn with_full_antenna(antenna: AntennaId) -> Exchange {
  var exchange = Exchange()
  for phone in 0..channels_per_antenna { exchange.dial(phone, antenna) }
  exchange
}

test "a handover frees the old antenna's channel as it takes the new one's" {
  var exchange = Exchange()
  exchange.dial(7, 0)
  exchange.hand_over(7, 2)
  exchange.hand_over(7, 2)
  expect exchange.loads[..3] == [0, 0, 1]
  expect exchange.tally == Tally { dialed: 1, handovers: 1 }
}

test "a call is blocked with no signal, or with no free channel" {
  var exchange = with_full_antenna(4)
  exchange.dial(100, 4)
  exchange.dial(101, none)
  expect exchange.tally == Tally { dialed: channels_per_antenna + 2, blocked: 2 }
}

test "a call stays where it is when the other antenna is full" {
  var exchange = with_full_antenna(4)
  exchange.dial(100, 5)
  exchange.hand_over(100, 4)
  expect exchange.carriers.get(100) == 5 and exchange.tally.handovers == 0
}

test "a call is counted once, by the way that it first ended" {
  var exchange = Exchange()
  for phone in 0..4 { exchange.dial(phone, 1) }
  exchange.end_call(0, :dropped)
  exchange.end_call(0, :completed)
  exchange.end_call(1, :completed)
  exchange.end_call(2, :completed)
  expect exchange.tally == Tally { dialed: 4, dropped: 1, completed: 2 }
  exchange.restart_tally()
  expect exchange.tally == Tally { dialed: 1 }
}
