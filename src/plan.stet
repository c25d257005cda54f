// The jumpers that the technician has accepted.
import ./jumper { Jumper, fits }
import ./room { PortId, Room }

// A jumper that has left the plan, and where it was.
pub data Removal { position: Size, jumper: Jumper }

pub type Plan {
  // These two are frozen because the screen copies its state at every key.
  pub readonly room: Frozen<Room>,
  // The ports that other work orders have, each with that order's name.
  pub readonly reserved: Frozen<Map<PortId, Text>>,
  // In the order of the screen and the work order.
  pub readonly jumpers: List<Jumper> = [],
  ends: Set<PortId> = Set(),
  // The jumpers that were taken out or undone and haven't been put back, with the latest last.
  pub readonly removed: List<Removal> = [],
}
  // `ends` has the jumpers' ports, and no others.
  claim every port: PortId {
    @ends.has(port) == any planned in @jumpers { planned.has_end(port) }
  }

  // No port is in two jumpers.
  claim every later in 0..@jumpers.size {
    every earlier in 0..later {
      not @jumpers[earlier].has_end(@jumpers[later].first)
        and not @jumpers[earlier].has_end(@jumpers[later].second)
    }
  }

  claim every planned in @jumpers { is_sound(@room, planned) }
  claim every planned in @jumpers {
    not @reserved.has(planned.first) and not @reserved.has(planned.second)
  }

  claim every removal in @removed { is_sound(@room, removal.jumper) }
  claim every removal in @removed {
    not @reserved.has(removal.jumper.first) and not @reserved.has(removal.jumper.second)
  }

  // Planning never changes the room, so a port that was lit or reserved stays so.
  claim every method {
    identical(@room, old @room) and identical(@reserved, old @reserved)
  }

// Whether the jumper is the right length, and joins two different ports that aren't lit.
pub spec fn is_sound(room: Room, planned: Jumper) -> Bool {
  fits(room, planned)
    and planned.first != planned.second
    and not room.ports.at(planned.first).is_lit
    and not room.ports.at(planned.second).is_lit
}

pub fn Plan.new(take room: Room, take reserved: Map<PortId, Text> = Map()) -> Plan {
  claim identical(result.room.value, room) and result.jumpers.is_empty()
  claim identical(result.reserved.value, reserved) and result.removed.is_empty()

  Plan { room: Frozen.of(room), reserved: Frozen.of(reserved) }
}

// Whether this is one of the room's ports, and isn't lit, reserved or in the plan.
pub fn Plan.is_free(self, port: PortId) -> Bool {
  claim result
    == (@room.ports.get(port)?.is_lit == false
      and not @reserved.has(port)
      and every planned in @jumpers { not planned.has_end(port) })

  @room.ports.get(port) is some(found)
    and not found.is_lit
    and not @reserved.has(port)
    and not @ends.has(port)
}

pub spec fn Plan.can_accept(self, proposed: Jumper) -> Bool {
  is_sound(@room, proposed) and @is_free(proposed.first) and @is_free(proposed.second)
}

pub fn Plan.accept(edit self, proposed: Jumper) {
  proved require @can_accept(proposed)
  claim @jumpers == old @jumpers + [proposed] and @removed == old @removed

  @jumpers.push(proposed)
  @ends.extend([proposed.first, proposed.second])
}

// Returns the position of the jumper that has this port.
pub fn Plan.position_of_jumper_with(self, port: PortId) -> Size? {
  claim every at, planned in @jumpers { (result == at) == planned.has_end(port) }
  claim if result is some(at) { at < @jumpers.size }

  @jumpers.find_where(planned => planned.first == port or planned.second == port)
}

pub fn Plan.take_out(edit self, position: Size) -> Jumper {
  proved require position < @jumpers.size
  claim result == (old @jumpers)[position] and @is_without(old self, position)
  claim @is_free(result.first) and @is_free(result.second)

  jumper = @jumpers.remove(position)
  @ends.swap_remove(jumper.first)
  @ends.swap_remove(jumper.second)
  @removed.push(Removal { position, jumper })
  jumper
}

// Whether this is the earlier plan less the jumper at this position, which is the latest removed.
pub spec fn Plan.is_without(self, earlier: Plan, position: Int) -> Bool {
  0 <= position < earlier.jumpers.size
    and @jumpers == earlier.jumpers[..position] + earlier.jumpers[position + 1..]
    and @removed.last() is some(latest)
    and latest.position == position
    and latest.jumper == earlier.jumpers[position]
    and @removed[..@removed.size - 1] == earlier.removed
}

// Takes back the last jumper and returns it, or returns none if the plan is empty.
pub fn Plan.undo(edit self) -> Jumper? {
  claim match result {
    none => (old @jumpers).is_empty() and @jumpers.is_empty()
    some(undone) =>
      old @jumpers == @jumpers + [undone] and @is_free(undone.first) and @is_free(undone.second)
  }

  claim if result is none {
    identical(self, old self)
  } else {
    @is_without(old self, @jumpers.size)
  }

  if @jumpers.is_empty() { return none }
  @take_out(@jumpers.size - 1)
}

// Returns the position in `removed` of the latest jumper that has no end in the plan.
pub fn Plan.next_to_put_back(self) -> Size? {
  claim every at in 0..@removed.size { (result == at) == @is_next_to_put_back(at) }
  claim match result {
    some(at) => at < @removed.size
    none => every removal in @removed { @uses_an_end_of(removal.jumper) }
  }

  @removed.find_last_where(
    removal => not @ends.has(removal.jumper.first) and not @ends.has(removal.jumper.second)
  )
}

// Whether the removed jumper at this position has no end in the plan, and each later one has.
pub spec fn Plan.is_next_to_put_back(self, at: Int) -> Bool {
  0 <= at < @removed.size
    and not @uses_an_end_of(@removed[at].jumper)
    and every later in at + 1..@removed.size { @uses_an_end_of(@removed[later].jumper) }
}

spec fn Plan.uses_an_end_of(self, other: Jumper) -> Bool {
  any planned in @jumpers {
    planned.has_end(other.first) or planned.has_end(other.second)
  }
}

// Returns the jumper at this position in `removed` to the place that it had in the plan, or to the
// end if the plan is too short for that.
pub fn Plan.put_back(edit self, at: Size) -> Jumper {
  proved require at < @removed.size and @can_accept(@removed[at].jumper)
  claim result == (old @removed)[at].jumper and @has_put_back(old self, at)

  removal = @removed.remove(at)
  @jumpers.insert(min(removal.position, @jumpers.size), removal.jumper)
  @ends.extend([removal.jumper.first, removal.jumper.second])
  removal.jumper
}

// Whether this is the earlier plan with one of its removed jumpers back in its place. The others
// are all remembered, in their order.
pub spec fn Plan.has_put_back(self, earlier: Plan, at: Int) -> Bool {
  removal = earlier.removed.get(at) else return false
  position = min(removal.position, earlier.jumpers.size)
  @jumpers == earlier.jumpers[..position] + [removal.jumper] + earlier.jumpers[position..]
    and @removed == earlier.removed[..at] + earlier.removed[at + 1..]
}

// The technician's side of it: whichever jumper I take out, I can have my plan back as it was.
pub fn taking_out_loses_nothing(plan: Plan, position: Size) -> Bool {
  proved require position < plan.jumpers.size
  claim result

  var after = copy plan
  _ = after.take_out(position)
  _ = after.put_back(after.next_to_put_back() else return false)
  after.jumpers == plan.jumpers and after.removed == plan.removed
}
