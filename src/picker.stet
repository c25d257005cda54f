// Picking a jumper: a first end, a second end, and then a proposal to accept. This module knows
// nothing about the screen.
import ./jumper { Jumper }
import ./plan { Plan }
import ./room { PortId }
import ./search

// Why no jumper can be put back. `port` is an end of `jumper` that's in use.
pub type CannotPutBack = none_removed | in_use(jumper: Jumper, port: PortId)

pub type Picker {
  pub readonly plan: Plan,
  pub readonly first: PortId? = none,
  pub readonly proposal: Jumper? = none,
  pub readonly typed: Text = "",
  // The ports that can be chosen now, with the best match first.
  pub readonly offered: List<PortId>,
  // If the typed text points only at ports that can't be offered, the first in the plan file.
  pub readonly withheld: PortId? = none,
}
  // No port is offered that's lit, reserved, in the plan or the first end.
  claim every port in @offered { is_offerable(@plan, @first, port) }

  // If the text points at a port that can be offered, the top of the list is one that it points at.
  claim tops_list(@plan, @first, @typed, @offered)

  // If it points only at ports that can't be, the first of them is withheld.
  claim withholds_right_port(@plan, @first, @typed, @withheld)

  // The list is never out of date.
  claim (@offered, @withheld) == offers(@plan, @first, @typed)

  claim if @first is some(port) { @plan.is_free(port) }
  claim if @proposal is some(proposed) { proposed.first == @first and @plan.can_accept(proposed) }

  // The session stays in the room that it began in, with the same ports reserved.
  claim every method {
    identical(@plan.room, old @plan.room) and identical(@plan.reserved, old @plan.reserved)
  }

// Whether the port can be offered: it isn't lit, reserved, in the plan or the first end. Claims use
// this, and the code uses `can_offer`, so that one slip can't change both.
pub spec fn is_offerable(plan: Plan, first: PortId?, port: PortId) -> Bool {
  plan.is_free(port) and port != first
}

spec fn tops_list(plan: Plan, first: PortId?, typed: Str, offered: [PortId]) -> Bool {
  pointed_at = search.matches(plan.room, typed).pointed_at
  (every port in pointed_at { not is_offerable(plan, first, port) })
    or (offered.first() is some(top) and pointed_at.has(top))
}

spec fn withholds_right_port(plan: Plan, first: PortId?, typed: Str, withheld: PortId?) -> Bool {
  pointed_at = search.matches(plan.room, typed).pointed_at
  match withheld {
    none => pointed_at.is_empty() or any port in pointed_at { is_offerable(plan, first, port) }
    some(named) => pointed_at.has(named) and every port in pointed_at {
      not is_offerable(plan, first, port) and plan.room.position(named) <= plan.room.position(port)
    }
  }
}

// Returns what a Picker keeps as `offered` and `withheld`.
fn offers(plan: Plan, first: PortId?, typed: Str) -> (List<PortId>, PortId?) {
  claim every port in result.0 { is_offerable(plan, first, port) }

  // Nothing else that the search finds is held back.
  spec found = search.matches(plan.room, typed)
  claim every port in found.pointed_at + found.similar {
    result.0.has(port) or not is_offerable(plan, first, port)
  }

  claim tops_list(plan, first, typed, result.0)
    and withholds_right_port(plan, first, typed, result.1)

  matches = search.matches(plan.room, typed)
  meant = offerable_among(plan, first, matches.pointed_at)
  withheld = if meant.is_empty() {
    matches.pointed_at.min_by(port => plan.room.position(port))
  } else {
    none
  }

  (meant + offerable_among(plan, first, matches.similar), withheld)
}

fn can_offer(plan: Plan, first: PortId?, port: PortId) -> Bool {
  claim result == is_offerable(plan, first, port)

  port != first and plan.is_free(port)
}

fn offerable_among(plan: Plan, first: PortId?, ports: [PortId]) -> List<PortId> {
  claim every port in result { ports.has(port) and is_offerable(plan, first, port) }
  claim every port in ports { result.has(port) or not is_offerable(plan, first, port) }

  ports.filter(port => can_offer(plan, first, port))
}

pub fn Picker.new(take plan: Plan) -> Picker {
  claim identical(result.plan, plan)
  claim result.first is none and result.proposal is none and result.typed.is_empty()

  with_fresh_list(plan)
}

// The only place where the list is made. It isn't a method, since a Picker can't be passed to one
// while its list is out of date.
fn with_fresh_list(
  take plan: Plan,
  first: PortId? = none,
  take typed: Text = "",
  take proposal: Jumper? = none,
) -> Picker {
  proved require if first is some(port) { plan.is_free(port) }
  proved require if proposal is some(proposed) {
    proposed.first == first and plan.can_accept(proposed)
  }

  (offered, withheld) = offers(plan, first, typed)
  Picker { plan, first, proposal, typed, offered, withheld }
}

pub fn Picker.search(edit self, typed: Str) {
  claim identical(@plan, old @plan)

  self = with_fresh_list(@plan, @first, typed, @proposal)
}

// Chooses the port at this position in `offered`, as the first end or else as the second.
pub fn Picker.choose(edit self, position: Size) {
  require position < @offered.size
  claim identical(@plan, old @plan)
  claim if fails { identical(self, old self) }
  claim succeeds == match old @first {
    none => true
    some(first) => jumper.can_join(@plan.room, first, (old @offered)[position])
  }

  claim if succeeds {
    chosen = (old @offered)[position]
    if old @first is none {
      @first == chosen
    } else {
      @first == old @first and @proposal?.second == chosen
    }
  }

  port = @offered[position]
  if @first is some(first) {
    @proposal = jumper.between(@plan.room, first, port)
  } else {
    self = with_fresh_list(@plan, first: port)
  }
}

// Adds the proposed jumper to the plan, and starts on the next.
pub fn Picker.accept(edit self) {
  require @proposal is not none
  claim old @proposal is some(accepted) and @plan.jumpers == old @plan.jumpers + [accepted]

  @plan.accept(@proposal else panic("there's a proposal"))
  self = Picker.new(@plan)
}

// Drops the latest of these that there is: the proposal, the typed text or the first end.
pub fn Picker.go_back(edit self) {
  claim identical(@plan, old @plan)

  if @proposal is not none {
    @proposal = none
  } else if not @typed.is_empty() {
    @search("")
  } else {
    self = Picker.new(@plan)
  }
}

// Takes back the plan's last jumper, and leaves the one that's being picked as it is.
pub fn Picker.undo(edit self) -> Jumper? {
  claim match result {
    none => (old @plan.jumpers).is_empty() and @plan.jumpers.is_empty()
    some(undone) => old @plan.jumpers == @plan.jumpers + [undone]
  }

  undone = @plan.undo()
  self = with_fresh_list(@plan, @first, @typed, @proposal)
  undone
}

// Takes out the jumper that the typed text names, and leaves the one that's being picked as it is.
pub fn Picker.take_out(edit self) -> Jumper? {
  spec before = old @plan.jumpers
  claim @typed == old @typed and @first == old @first
  claim (result is not none) == any planned in before { (old self).points_at_end_of(planned) }
  claim if result is none { identical(self, old self) }
  claim every at, planned in before {
    if (old self).points_at_end_of(planned) {
      result == planned and @plan.is_without(old @plan, at)
    }
  }

  [port] = search.matches(@plan.room, @typed).pointed_at else return none
  jumper = @plan.take_out(try @plan.position_of_jumper_with(port))
  self = with_fresh_list(@plan, @first, @typed, @proposal)
  jumper
}

// Whether the typed text points at exactly one port, and that's an end of this jumper.
pub spec fn Picker.points_at_end_of(self, planned: Jumper) -> Bool {
  pointed_at = search.matches(@plan.room, @typed).pointed_at
  pointed_at.size == 1 and planned.has_end(pointed_at[0])
}

// Puts back the latest removed jumper that has no end in the plan, and leaves the one that's being
// picked as it is.
pub fn Picker.put_back(edit self) -> Jumper {
  require @proposal is none
  claim @typed == old @typed and @first == old @first
  claim succeeds == (old self).can_put_back()
  claim if fails { identical(self, old self) }
  claim if succeeds {
    every at, removal in old @plan.removed {
      if (old @plan).is_next_to_put_back(at) {
        result == removal.jumper and @plan.has_put_back(old @plan, at)
      }
    }
  }

  if @plan.removed.is_empty() { fail CannotPutBack.none_removed }

  // If every jumper is passed over, the refusal is about the latest.
  at = @plan.next_to_put_back() else (@plan.removed.size - 1)
  next = @plan.removed[at].jumper
  for port in [next.first, next.second] {
    if not can_offer(@plan, @first, port) { fail CannotPutBack.in_use(next, port) }
  }

  jumper = @plan.put_back(at)
  self = with_fresh_list(@plan, @first, @typed, @proposal)
  jumper
}

// Whether some removed jumper has no end in the plan, and the latest such hasn't the first end.
pub spec fn Picker.can_put_back(self) -> Bool {
  any at, removal in @plan.removed {
    @plan.is_next_to_put_back(at)
      and @first != removal.jumper.first
      and @first != removal.jumper.second
  }
}
