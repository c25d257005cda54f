// Picking a jumper: a first end, a second end, and then a proposal to accept. This module knows
// nothing about the screen.
import ./jumper { Jumper }
import ./plan { Plan }
import ./room { PortId, Room }

pub type Picker {
  pub readonly plan: Plan,
  pub readonly first: PortId? = none,
  pub readonly proposal: Jumper? = none,
  pub readonly typed: Text = "",
  // The ports that can be chosen now, with the best match first.
  pub readonly offered: List<PortId>,
}
  // No port is offered that's lit, in the plan or the first end.
  claim every port in @offered { @plan.is_free(port) and port != @first }

  // A port whose whole label is typed is at the top of the list, unless it can't be offered.
  claim if @plan.room.find(@typed) is some(named) and @plan.is_free(named) and named != @first {
    @offered.first() == named
  }

  // The list is never out of date.
  claim @offered == offers(@plan, @first, @typed)

  claim if @first is some(port) { @plan.is_free(port) }
  claim if @proposal is some(proposed) { proposed.first == @first and @plan.can_accept(proposed) }

  // The session stays in the room that it began in.
  claim every method { identical(@plan.room, old @plan.room) }

fn offers(plan: Plan, first: PortId?, typed: Str) -> List<PortId> {
  claim every port in result { plan.is_free(port) and port != first }

  // Nothing else that the search finds is held back.
  claim every port in plan.room.search(typed) {
    result.has(port) or not plan.is_free(port) or port == first
  }

  claim if plan.room.find(typed) is some(named) and plan.is_free(named) and named != first {
    result.first() == named
  }

  plan.room.search(typed).filter(port => plan.is_free(port) and port != first)
}

pub fn Picker.new(take room: Room) -> Picker {
  claim identical(result.plan.room.value, room) and result.plan.jumpers.values.is_empty()
  claim result.first is none and result.proposal is none and result.typed.is_empty()

  plan = Plan.new(room)
  Picker { offered: offers(plan, none, ""), plan }
}

pub fn Picker.search(edit self, typed: Str) {
  claim identical(@plan, old @plan)

  @typed = typed
  @offered = offers(@plan, @first, typed)
}

// Chooses the port at this position in `offered`, as the first end or else as the second.
pub fn Picker.choose(edit self, position: Size) {
  require position < @offered.size
  claim identical(@plan, old @plan)
  claim if fails { identical(self, old self) }
  claim succeeds == match old @first {
    none => true
    some(first) => jumper.can_join(@plan.room, first, (old @offered)[position])
  }

  claim if succeeds {
    chosen = (old @offered)[position]
    if old @first is none {
      @first == chosen
    } else {
      @first == old @first and @proposal?.second == chosen
    }
  }

  port = @offered[position]
  if @first is some(first) {
    @proposal = jumper.between(@plan.room, first, port)
  } else {
    (@first, @typed, @offered) = (port, "", offers(@plan, port, ""))
  }
}

// Adds the proposed jumper to the plan, and starts on the next.
pub fn Picker.accept(edit self) {
  require @proposal is not none
  claim old @proposal is some(accepted)
    and @plan.jumpers.values == old @plan.jumpers.values + [accepted]

  @plan.accept(@proposal else panic("there's a proposal"))
  (@first, @proposal, @typed, @offered) = (none, none, "", offers(@plan, none, ""))
}

// Drops the latest of these that there is: the proposal, the typed text or the first end.
pub fn Picker.go_back(edit self) {
  claim identical(@plan, old @plan)

  if @proposal is not none {
    @proposal = none
  } else if not @typed.is_empty() {
    @search("")
  } else {
    (@first, @offered) = (none, offers(@plan, none, @typed))
  }
}

// Takes back the plan's last jumper, and leaves the one that's being picked as it is.
pub fn Picker.undo(edit self) -> Jumper? {
  claim match result {
    none => (old @plan.jumpers.values).is_empty() and @plan.jumpers.values.is_empty()
    some(undone) => old @plan.jumpers.values == @plan.jumpers.values + [undone]
  }

  undone = @plan.undo()
  @offered = offers(@plan, @first, @typed)
  undone
}
