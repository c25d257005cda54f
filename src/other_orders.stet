// Work orders that haven't been patched yet, and the ports that they reserve.
import ./picker { Picker }
import ./room { PortId, Room }
import ./work_order { Entry, WorkOrder }

// `name` is the file's name, as the technician gave it.
pub data OtherOrder { name: Text, order: WorkOrder }

pub spec fn OtherOrder.reserves(self, room: Room, port: PortId) -> Bool {
  has_port(room, @order.entries, port)
}

spec fn has_port(room: Room, entries: [Entry], port: PortId) -> Bool {
  any entry in entries {
    room.find(entry.first) == port or room.find(entry.second) == port
  }
}

// Returns each of the room's ports that an order has, with the name of the first that does.
pub fn reservations(room: Room, others: [OtherOrder]) -> Map<PortId, Text> {
  claim every port: PortId { result.get(port) == first_to_reserve(room, others, port) }
  claim every port: PortId {
    result.has(port) == any other in others { other.reserves(room, port) }
  }

  var reserved = Map<PortId, Text>()
  for at, other in others {
    invariant every port: PortId {
      reserved.get(port) == first_to_reserve(room, others[..at], port)
    }

    reserve(edit reserved, room, other)
  }

  reserved
}

spec fn first_to_reserve(room: Room, others: [OtherOrder], port: PortId) -> Text? {
  claim (result is not none) == any other in others { other.reserves(room, port) }

  last = others.last() else return none
  if first_to_reserve(room, others[..others.size - 1], port) is some(name) { return name }
  if last.reserves(room, port) { last.name } else { none }
}

fn reserve(edit reserved: Map<PortId, Text>, room: Room, other: OtherOrder) {
  claim every port: PortId {
    if not (old reserved).has(port) and other.reserves(room, port) {
      reserved.get(port) == other.name
    } else {
      reserved.get(port) == (old reserved).get(port)
    }
  }

  for at, entry in other.order.entries {
    invariant every port: PortId {
      if not (old reserved).has(port) and has_port(room, other.order.entries[..at], port) {
        reserved.get(port) == other.name
      } else {
        reserved.get(port) == (old reserved).get(port)
      }
    }

    if room.find(entry.first) is some(port) { _ = reserved.get_or_insert(port, other.name) }
    if room.find(entry.second) is some(port) { _ = reserved.get_or_insert(port, other.name) }
  }
}

// The technician's side of it: nobody is sent to a port that one of the other orders has.
pub proof fn sends_nobody_twice(picker: Picker, others: [OtherOrder]) {
  require identical(picker.plan.reserved.value, reservations(picker.plan.room, others))
  claim every other in others {
    every port: PortId {
      if other.reserves(picker.plan.room, port) {
        not picker.offered.has(port)
          and picker.first != port
          and every planned in picker.plan.jumpers { not planned.has_end(port) }
      }
    }
  }
}
