// Carries a work order's jumpers into today's room. This module knows nothing about the screen.
import ./jumper { Jumper, Refusal, can_join, fits }
import ./order_reader { has_no_port_twice }
import ./plan { Plan, is_sound }
import ./room { PortId, Room }
import ./wording { along }
import ./work_order { Entry }

// Why a jumper is dropped.
pub type Obstacle =
  | missing(label: Text)
  | lit(PortId)
  | reserved(PortId, order_name: Text)
  | refused(Refusal)

pub type Outcome = kept(Jumper) | dropped(Obstacle)

// What can be new in a jumper that's kept.
pub type Difference = length | tray_path | route

// One of the order's jumpers that isn't as it was. `number` is its number in the order.
pub data Change { number: Int, was: Entry, now: Outcome }

// Adds the jumpers that can be kept to an empty plan, and returns what the technician has to be
// told.
pub fn carry_over(edit plan: Plan, entries: [Entry]) -> List<Change> {
  proved require plan.jumpers.is_empty() and has_no_port_twice(entries)
  claim identical(plan.room, old plan.room) and identical(plan.reserved, old plan.reserved)
  claim is_carried_over(plan.room, plan.reserved, entries, plan.jumpers, result)
  claim plan.removed == old plan.removed

  var changes = List<Change>()
  for at, entry in entries {
    invariant identical(plan.room, old plan.room) and identical(plan.reserved, old plan.reserved)
    invariant is_carried_over(plan.room, plan.reserved, entries[..at], plan.jumpers, changes)

    // The order has no port twice, so this entry's ports can't be in the plan yet.
    invariant every kept in plan.jumpers {
      any done in 0..at { has_ends(plan.room, entries[done], kept) }
    }

    outcome = work_out(plan.room, plan.reserved, entry)
    if outcome is :kept(today) { plan.accept(today) }
    if is_change(entry, outcome) {
      changes.push(Change { number: at + 1, was: entry, now: outcome })
    }
  }

  changes
}

// Whether the jumpers are those of the entries that can be kept, in order, and the changes are
// those of the entries that are dropped or differ, in order.
pub spec fn is_carried_over(
  room: Room,
  reserved: Map<PortId, Text>,
  entries: [Entry],
  jumpers: [Jumper],
  changes: [Change],
) -> Bool {
  entry = entries.last() else return jumpers.is_empty() and changes.is_empty()
  earlier = entries[..entries.size - 1]
  if not can_keep(room, reserved, entry) {
    return changes.last() is some(change)
      and change.number == entries.size
      and change.was == entry
      and change.now is :dropped(obstacle)
      and is_in_the_way(room, reserved, entry, obstacle)
      and is_carried_over(room, reserved, earlier, jumpers, changes[..changes.size - 1])
  }

  today = jumpers.last() else return false
  if not has_ends(room, entry, today) or not is_sound(room, today) { return false }
  if is_as_written(entry, today) {
    return is_carried_over(room, reserved, earlier, jumpers[..jumpers.size - 1], changes)
  }

  changes.last() is some(change)
    and change.number == entries.size
    and change.was == entry
    and change.now is :kept(shown)
    and shown == today
    and is_carried_over(
      room,
      reserved,
      earlier,
      jumpers[..jumpers.size - 1],
      changes[..changes.size - 1],
    )
}

spec fn can_keep(room: Room, reserved: Map<PortId, Text>, entry: Entry) -> Bool {
  room.find(entry.first) is some(first)
    and room.find(entry.second) is some(second)
    and room.ports.get(first)?.is_lit == false
    and room.ports.get(second)?.is_lit == false
    and not reserved.has(first)
    and not reserved.has(second)
    and can_join(room, first, second)
}

spec fn has_ends(room: Room, entry: Entry, today: Jumper) -> Bool {
  room.find(entry.first) == today.first and room.find(entry.second) == today.second
}

spec fn is_as_written(entry: Entry, today: Jumper) -> Bool {
  today.length_mm == entry.length_mm
    and today.path_mm == entry.path_mm
    and today.route.points.join(" > ") == entry.route
}

// Whether the reason that's given for dropping this entry is true of it.
spec fn is_in_the_way(
  room: Room,
  reserved: Map<PortId, Text>,
  entry: Entry,
  obstacle: Obstacle,
) -> Bool {
  (first, second) = (room.find(entry.first), room.find(entry.second))
  match obstacle {
    :missing(label) =>
      (label == entry.first and first is none) or (label == entry.second and second is none)
    :lit(port) => (port == first or port == second) and room.ports.get(port)?.is_lit == true
    :reserved(port, order_name) =>
      (port == first or port == second) and reserved.get(port) == order_name
    :refused(_) => first is some(from) and second is some(to) and not can_join(room, from, to)
  }
}

fn work_out(room: Room, reserved: Map<PortId, Text>, entry: Entry) -> Outcome {
  claim (result is :kept(_)) == can_keep(room, reserved, entry)
  claim match result {
    :kept(today) => has_ends(room, entry, today) and fits(room, today)
    :dropped(obstacle) => is_in_the_way(room, reserved, entry, obstacle)
  }

  {
    first = usable_port(room, reserved, entry.first)
    second = usable_port(room, reserved, entry.second)
    :kept(jumper.between(room, first, second))
  } catch e {
    match e {
      Obstacle(obstacle) => :dropped(obstacle)
      Refusal(refusal) => :dropped(:refused(refusal))
    }
  }
}

fn usable_port(room: Room, reserved: Map<PortId, Text>, label: Str) -> PortId {
  port = room.find(label) else fail Obstacle.missing(label)
  if room.ports.at(port).is_lit { fail Obstacle.lit(port) }
  if reserved.get(port) is some(order_name) { fail Obstacle.reserved(port, order_name) }
  port
}

fn is_change(was: Entry, now: Outcome) -> Bool {
  claim result == not (now is :kept(today) and is_as_written(was, today))

  :kept(today) = now else return true
  not differences(was, today).is_empty()
}

// This decides both whether a kept jumper is listed and what's listed under it.
pub fn differences(was: Entry, today: Jumper) -> List<Difference> {
  claim result.is_empty() == is_as_written(was, today)

  var found = List<Difference>()
  if today.length_mm != was.length_mm { found.push(:length) }
  if today.path_mm != was.path_mm { found.push(:tray_path) }
  if along(today.route) != was.route { found.push(:route) }
  found
}

// The technician's side of it: a jumper that I'm not told about is in my plan just as the order has
// it, and is right for today's room. One that I'm told is kept is in my plan too.
pub proof fn loses_nothing_silently(
  room: Room,
  reserved: Map<PortId, Text>,
  entries: [Entry],
  jumpers: [Jumper],
  changes: [Change],
) {
  require is_carried_over(room, reserved, entries, jumpers, changes)
  claim every at, entry in entries {
    (any change in changes { change.number == at + 1 and change.was == entry })
      or any kept in jumpers {
        has_ends(room, entry, kept) and is_as_written(entry, kept) and is_sound(room, kept)
      }
  }

  claim every change in changes {
    if change.now is :kept(today) { jumpers.has(today) }
  }

  if entries.last() is some(entry) {
    is_kept = can_keep(room, reserved, entry)
    is_listed = not is_kept or not is_as_written(entry, jumpers[jumpers.size - 1])
    loses_nothing_silently(
      room,
      reserved,
      entries[..entries.size - 1],
      if is_kept { jumpers[..jumpers.size - 1] } else { jumpers },
      if is_listed { changes[..changes.size - 1] } else { changes },
    )
  }
}
