// The jumpers that the technician has accepted.
import idmap { Groups, Id, IdMap }
import ./jumper { Jumper, fits }
import ./room { Port, PortId, Room }

pub type Plan {
  // These two are frozen because the screen copies its state at every key.
  pub readonly room: Frozen<Room>,
  // The ports that other work orders have, each with that order's name.
  pub readonly reserved: Frozen<Map<PortId, Text>>,
  // Only the last is ever removed, so `values` stays in the order in which they were accepted.
  pub readonly jumpers: IdMap<Jumper> = IdMap.new(),
  ends: Groups<Jumper, Port> = Groups.new(),
}
  // No link names a port or a jumper that isn't there.
  claim @ends.joins(@jumpers, @room.ports.by_id)

  // A jumper is linked to its two ports, and to no others.
  claim every id: Id<Jumper> {
    if @jumpers.get(id) is some(planned) {
      every port: PortId { (@ends.owner_of(port) == id) == planned.has_end(port) }
    }
  }

  claim every id: Id<Jumper> {
    if @jumpers.get(id) is some(planned) { is_sound(@room, planned) }
  }

  claim every id: Id<Jumper> {
    if @jumpers.get(id) is some(planned) {
      not @reserved.has(planned.first) and not @reserved.has(planned.second)
    }
  }

  // Planning never changes the room, so a port that was lit or reserved stays so.
  claim every method {
    identical(@room, old @room) and identical(@reserved, old @reserved)
  }

// Whether the jumper is the right length, and joins two different ports that aren't lit.
pub spec fn is_sound(room: Room, planned: Jumper) -> Bool {
  fits(room, planned)
    and planned.first != planned.second
    and not room.ports.at(planned.first).is_lit
    and not room.ports.at(planned.second).is_lit
}

pub fn Plan.new(take room: Room, take reserved: Map<PortId, Text> = Map()) -> Plan {
  claim identical(result.room.value, room) and result.jumpers.values.is_empty()
  claim identical(result.reserved.value, reserved)

  Plan { room: Frozen.of(room), reserved: Frozen.of(reserved) }
}

// Whether this is one of the room's ports, and isn't lit, reserved or in the plan.
pub fn Plan.is_free(self, port: PortId) -> Bool {
  claim result
    == (@room.ports.get(port)?.is_lit == false
      and not @reserved.has(port)
      and every planned in @jumpers.values { not planned.has_end(port) })

  proof every_jumper_has_an_id(@jumpers)
  @room.ports.get(port) is some(found)
    and not found.is_lit
    and not @reserved.has(port)
    and @ends.owner_of(port) is none
}

pub spec fn Plan.can_accept(self, proposed: Jumper) -> Bool {
  is_sound(@room, proposed) and @is_free(proposed.first) and @is_free(proposed.second)
}

pub fn Plan.accept(edit self, proposed: Jumper) {
  proved require @can_accept(proposed)
  claim @jumpers.values == old @jumpers.values + [proposed]

  id = @jumpers.add(proposed)
  @ends.put(id, proposed.first)
  @ends.put(id, proposed.second)
}

// Takes back the last jumper and returns it, or returns none if the plan is empty.
pub fn Plan.undo(edit self) -> Jumper? {
  claim match result {
    none => (old @jumpers.values).is_empty() and @jumpers.values.is_empty()
    some(undone) => old @jumpers.values == @jumpers.values + [undone]
      and @is_free(undone.first)
      and @is_free(undone.second)
  }

  if @jumpers.size() == 0 { return none }
  last = @jumpers.id_at(@jumpers.size() - 1)
  _ = @ends.remove_owner(last)
  @jumpers.remove(last)
}

// The rules for a whole plan, in terms of the list that the screen and the work order show.
pub proof fn is_safe_to_patch(plan: Plan) {
  claim every planned in plan.jumpers.values { is_sound(plan.room, planned) }
  claim every planned in plan.jumpers.values {
    every port, _ in plan.reserved.value { not planned.has_end(port) }
  }

  claim every later in 0..plan.jumpers.size() {
    every earlier in 0..later {
      not plan.jumpers.values[earlier].has_end(plan.jumpers.values[later].first)
        and not plan.jumpers.values[earlier].has_end(plan.jumpers.values[later].second)
    }
  }

  every_jumper_has_an_id(plan.jumpers)
}

// The claims on Plan go by id, and this carries them over to positions in `values`.
proof fn every_jumper_has_an_id(jumpers: IdMap<Jumper>) {
  claim every at, planned in jumpers.values {
    jumpers.get(jumpers.id_at(at)) == planned and jumpers.position_of(jumpers.id_at(at)) == at
  }
}
