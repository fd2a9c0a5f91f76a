// The technician's orders, on their way to the equipment.
part of job

// Any order but a tilt, which only a plan can give.
pub type DirectOrder = Order where it is not :tilt(_, _)

pub fn Job.obey(edit self, valley: Valley, order: DirectOrder) {
  claim only_restores_tilts(old @equipment(), @equipment())
  claim @tilts_before_plan == (if order == :restore_tilts { none } else { old @tilts_before_plan })

  // An order reaches the equipment as it was given, and nothing on the way refuses or adds to it.
  spec was = old @equipment()
  claim if order == :fade_in { fails == was.crew.is_aloft() }
  claim if order == :send_crew {
    succeeds == (was.is_tower_dead() and not was.crew.has_finished())
  }

  claim if order is :restart(id) { succeeds == (was.antennas[id].health == :failed) }
  claim if order is not :fade_in | :send_crew | :restart(_) { succeeds }
  claim if fails { @equipment() == was }
  claim if succeeds {
    is_sent_up = order == :send_crew or (was.crew.is_sent_up and order != :recall_crew)
    @equipment().crew == Crew { ..was.crew, is_sent_up }
  }

  claim if succeeds {
    every id in 0..antenna_count {
      @equipment().antennas[id] == as_ordered(order, id, stands_on(id, was.tower), was.antennas[id])
    }
  }

  @carry_out(valley, order)
  if order == :restore_tilts { @forget_last_plan() }
}

fn Job.carry_out(edit self, valley: Valley, order: Order) {
  (before, dropped_before) = (copy @equipment(), @tally().dropped)
  @traffic.obey(valley, order)
  @write(log.events_of(order, before, @equipment(), @tally().dropped - dropped_before))
}
