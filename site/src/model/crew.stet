// The climbers, who go up the tower, do the repair and come down again.

pub const climb_seconds = 100
pub const repair_seconds = 1000

pub data Crew {
  // How far up they are, in seconds of climbing.
  height: Int where 0 <= it <= climb_seconds = 0,
  seconds_worked: Int where 0 <= it <= repair_seconds = 0,
  is_sent_up: Bool = false,
}

// They count as aloft from the order to climb until the last of them is back on the ground.
pub fn Crew.is_aloft(self) -> Bool {
  claim (not result) == (@height == 0 and not @is_sent_up)

  @is_sent_up or @height > 0
}

pub fn Crew.has_finished(self) -> Bool {
  claim (not result) == (@seconds_worked < repair_seconds)

  @seconds_worked == repair_seconds
}

pub fn Crew.tick(edit self) {
  // They never set off by themselves, and the repair moves on only while they're at the top.
  claim if not old @is_aloft() { self == old self }
  claim @seconds_worked == old @seconds_worked
    or (@seconds_worked == old @seconds_worked + 1 and @height == climb_seconds)

  // A crew that's been called down, or has finished, gets nearer to the ground every second.
  claim if not old @is_sent_up or old @has_finished() {
    not @is_sent_up and @height == max(old @height - 1, 0)
  }

  if @has_finished() { @is_sent_up = false }

  if not @is_sent_up {
    @height = max(@height - 1, 0)
  } else if @height < climb_seconds {
    @height += 1
  } else {
    @seconds_worked += 1
  }
}
