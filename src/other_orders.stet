// Work orders that haven't been patched yet, and the ports that they reserve.
import ./room { PortId, Room }
import ./work_order { WorkOrder }

// `name` is the file's name, as the technician gave it.
pub data OtherOrder { name: Text, order: WorkOrder }

pub spec fn OtherOrder.reserves(self, room: Room, port: PortId) -> Bool {
  any entry in @order.entries {
    room.find(entry.first) == port or room.find(entry.second) == port
  }
}

// Returns each of the room's ports that an order has, with the name of the first that does.
pub fn reservations(room: Room, others: [OtherOrder]) -> Map<PortId, Text> {
  claim every port: PortId {
    result.get(port) == others.first_where(other => other.reserves(room, port))?.name
  }

  var reserved = Map<PortId, Text>()
  for other in others { reserve(edit reserved, room, other) }
  reserved
}

fn reserve(edit reserved: Map<PortId, Text>, room: Room, other: OtherOrder) {
  for entry in other.order.entries {
    if room.find(entry.first) is some(port) { _ = reserved.get_or_insert(port, other.name) }
    if room.find(entry.second) is some(port) { _ = reserved.get_or_insert(port, other.name) }
  }
}
