// Carries a work order's jumpers into today's room. This module knows nothing about the screen.
import ./jumper { Jumper, Refusal, can_join }
import ./order_reader { has_no_port_twice }
import ./plan { Plan, is_sound }
import ./room { PortId, Room }
import ./wording { along }
import ./work_order { Entry }

// Why a jumper is dropped.
pub type Obstacle =
  | missing(label: Text)
  | lit(PortId)
  | reserved(PortId, order_name: Text)
  | refused(Refusal)

pub type Outcome = kept(Jumper) | dropped(Obstacle)

// One of the order's jumpers that isn't as it was. `number` is its number in the order.
pub data Change { number: Int, was: Entry, now: Outcome }

// Adds the jumpers that can be kept to an empty plan, and returns what the technician has to be
// told.
pub fn carry_over(edit plan: Plan, entries: [Entry]) -> List<Change> {
  proved require plan.jumpers.values.is_empty() and has_no_port_twice(entries)

  var changes = List<Change>()
  for at, entry in entries {
    outcome = work_out(plan.room, plan.reserved, entry)
    if outcome is :kept(today) { plan.accept(today) }
    if is_change(entry, outcome) {
      changes.push(Change { number: at + 1, was: entry, now: outcome })
    }
  }

  changes
}

fn work_out(room: Room, reserved: Map<PortId, Text>, entry: Entry) -> Outcome {
  {
    first = usable_port(room, reserved, entry.first)
    second = usable_port(room, reserved, entry.second)
    :kept(jumper.between(room, first, second))
  } catch e {
    match e {
      Obstacle(obstacle) => :dropped(obstacle)
      Refusal(refusal) => :dropped(:refused(refusal))
    }
  }
}

fn usable_port(room: Room, reserved: Map<PortId, Text>, label: Str) -> PortId {
  port = room.find(label) else fail Obstacle.missing(label)
  if room.ports.at(port).is_lit { fail Obstacle.lit(port) }
  if reserved.get(port) is some(order_name) { fail Obstacle.reserved(port, order_name) }
  port
}

fn is_change(was: Entry, now: Outcome) -> Bool {
  :kept(today) = now else return true
  today.length_mm != was.length_mm
    or today.path_mm != was.path_mm
    or along(today.route) != was.route
}
