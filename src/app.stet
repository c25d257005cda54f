// The state of the screen, and what the technician can do to it.
import io
import ./jumper { Jumper, Refusal, can_join }
import ./order_file { NotOurs, OrderFile }
import ./order_reader { has_no_port_twice }
import ./other_orders { OtherOrder, reservations }
import ./picker { Picker, is_offerable }
import ./plan { Plan }
import ./reopening { Change, carry_over, is_carried_over }
import ./room { PortId, Room }
import ./search
import ./wording { mm, shortfall }
import ./work_order { WorkOrder }

// What came of the technician's last action.
pub type Notice = done(Text) | problem(Text)

pub type App {
  pub readonly picker: Picker,
  order: OrderFile,
  // What reopening did to the order's jumpers. Picking starts once the technician has seen it.
  pub readonly unseen_changes: Frozen<List<Change>> = Frozen.of([]),
  // A position in the picker's offered ports, or 0 if there are none.
  pub selected: Size = 0,
  pub readonly notice: Notice? = none,
  pub is_confirming_quit: Bool = false,
}
  claim every method { identical(@picker.plan.room, old @picker.plan.room) }
  claim every method { identical(@picker.plan.reserved, old @picker.plan.reserved) }

  claim every method except [start_picking] { identical(@unseen_changes, old @unseen_changes) }

  // The plan changes only when the technician accepts, undoes, takes out or puts back a jumper.
  claim every method except [accept, undo, take_out, put_back] {
    identical(@picker.plan, old @picker.plan)
  }

pub fn App.new(take room: Room, order_path: Path, others: [OtherOrder] = []) -> App {
  claim identical(result.picker.plan.room.value, room) and result.picker.plan.jumpers.is_empty()
  claim identical(result.picker.plan.reserved.value, reservations(room, others))
  claim result.picker.plan.removed.is_empty()

  reserved = reservations(room, others)
  App { picker: Picker.new(Plan.new(room, reserved)), order: OrderFile.new(order_path) }
}

// Starts with the jumpers of `found`, the order that's at `order_path`.
pub fn App.reopen(
  take room: Room,
  order_path: Path,
  found: WorkOrder,
  others: [OtherOrder] = [],
) -> App {
  proved require has_no_port_twice(found.entries)
  spec started = result.picker.plan
  claim identical(started.room.value, room)
    and identical(started.reserved.value, reservations(room, others))
  claim is_carried_over(
    started.room, started.reserved, found.entries, started.jumpers, result.unseen_changes.value,
  )
  claim started.removed.is_empty()
  claim result.has_unwritten_changes() == (work_order.text(started) != found.text())

  reserved = reservations(room, others)
  var plan = Plan.new(room, reserved)
  changes = carry_over(edit plan, found.entries)
  order = OrderFile.reopened(order_path, found, plan)
  App { picker: Picker.new(plan), order, unseen_changes: Frozen.of(changes) }
}

pub fn App.is_picking(self) -> Bool { @unseen_changes.is_empty() }

pub fn App.start_picking(edit self) { @unseen_changes = Frozen.of([]) }

pub fn App.has_unwritten_changes(self) -> Bool { not @order.is_current(@picker.plan) }

pub fn App.label(self, port: PortId) -> Str { @picker.plan.room.label(port) }

pub fn App.ends(self, jumper: Jumper) -> Text {
  "{@label(jumper.first)} to {@label(jumper.second)}"
}

pub fn App.search(edit self, typed: Str) {
  @picker.search(typed)
  @reset_selection_and_notice()
}

// If what's typed points only at ports that aren't offered, says why the first of them isn't.
pub fn App.why_withheld(self) -> Text? {
  spec pointed_at = search.matches(@picker.plan.room, @picker.typed).pointed_at
  claim (result is not none)
    == (not pointed_at.is_empty()
      and every port in pointed_at { not is_offerable(@picker.plan, @picker.first, port) })

  @why_taken(try @picker.withheld)
}

fn App.why_taken(self, port: PortId) -> Text {
  reason = if @picker.plan.room.ports.at(port).is_lit {
    "already lit"
  } else if @picker.plan.reserved.get(port) is some(order_name) {
    "reserved by {order_name}"
  } else if port == @picker.first {
    "the first end"
  } else {
    "already in the plan"
  }

  "{@label(port)} is {reason}."
}

pub fn App.choose_selected(edit self) {
  // Either the selected port becomes the next end, or nothing changes and the screen says why.
  claim if @notice is some(:problem(_)) {
    identical(@picker, old @picker)
  } else {
    (old @picker.offered).get(old @selected) is some(port) and match old @picker.first {
      none => @picker.first == port
      some(first) => @picker.proposal?.first == first and @picker.proposal?.second == port
    }
  }

  claim (@notice is some(:problem(_))) == match (old @picker.offered).get(old @selected) {
    none => true
    some(port) => (old @selected == 0 and (old self).why_withheld() is not none)
      or (old @picker.first is some(first) and not can_join(@picker.plan.room, first, port))
  }

  // Someone who types "r1 pp1 p1" and Enter doesn't want the next best match, R1-PP1-P10.
  if @selected == 0 and @why_withheld() is some(reason) {
    @notice = :problem("Refused: {reason}")
    return
  }

  port = @picker.offered.get(@selected) else {
    @notice = :problem("No free port matches.")
    return
  }

  @picker.choose(@selected) catch refusal {
    @notice = :problem("Refused {@label(port)}: {explain(refusal, @picker.plan.room)}")
    return
  }

  // Behind a proposal the list stays as it is, in case the technician goes back.
  if @picker.proposal is none { @reset_selection_and_notice() } else { @notice = none }
}

fn explain(refusal: Refusal, room: Room) -> Text {
  match refusal {
    :no_route => "no tray route leads there from the first end."
    :out_of_reach(needed_mm) => "{shortfall(needed_mm, room.stock_mm)}."
  }
}

pub fn App.accept(edit self) {
  require @picker.proposal is not none
  claim old @picker.proposal is some(proposed)
    and @picker.plan.jumpers == old @picker.plan.jumpers + [proposed]
  claim @picker.plan.removed == old @picker.plan.removed

  proposal = @picker.proposal else panic("there's a proposal")
  @picker.accept()
  @reset_selection_and_notice()
  @notice = :done("Added {@ends(proposal)}, {mm(proposal.length_mm)}.")
}

pub fn App.go_back(edit self) {
  if @picker.proposal is none { @reset_selection_and_notice() }
  @picker.go_back()
}

pub fn App.undo(edit self) {
  spec before = old @picker.plan.jumpers
  claim if before.is_empty() {
    identical(@picker.plan, old @picker.plan)
  } else {
    @picker.plan.is_without(old @picker.plan, before.size - 1)
  }

  undone = @picker.undo() else {
    @notice = :problem("There's no jumper to undo.")
    return
  }

  @reset_selection_and_notice()
  @notice = :done("Took back {@ends(undone)}.")
}

pub fn App.take_out(edit self) {
  spec before = old @picker.plan.jumpers
  claim @picker.typed == old @picker.typed and @picker.first == old @picker.first
  claim (@notice is some(:done(_)))
    == any planned in before { (old @picker).points_at_end_of(planned) }
  claim @notice is some(:done(_)) or identical(@picker, old @picker)
  claim every at, planned in before {
    if (old @picker).points_at_end_of(planned) { @picker.plan.is_without(old @picker.plan, at) }
  }

  jumper = @picker.take_out() else {
    @notice = :problem("Type one end of a jumper in the plan.")
    return
  }

  @reset_selection_and_notice()
  @notice = :done("Took out {@ends(jumper)}.")
}

pub fn App.put_back(edit self) {
  require @picker.proposal is none
  claim @picker.typed == old @picker.typed and @picker.first == old @picker.first
  claim (@notice is some(:done(_))) == (old @picker).can_put_back()
  claim if @notice is some(:done(_)) {
    every at in 0..(old @picker.plan.removed).size {
      if (old @picker.plan).is_next_to_put_back(at) {
        @picker.plan.has_put_back(old @picker.plan, at)
      }
    }
  } else {
    identical(@picker, old @picker)
  }

  jumper = @picker.put_back() catch e {
    @notice = :problem(match e {
      :none_removed => "There's no jumper to put back."
      :in_use(next, port) => "Can't put back {@ends(next)}: {@why_taken(port)}"
    })

    return
  }

  @reset_selection_and_notice()
  @notice = :done("Put back {@ends(jumper)}.")
}

pub fn App.write_order(edit self) {
  claim before OrderFile.write(_, plan) { identical(plan, old @picker.plan) }

  // The screen says that the order was written just when it was.
  claim (@notice is some(:done(_))) == OrderFile.write returned _
  claim @has_unwritten_changes() == (@notice is some(:problem(_)))

  @order.write(@picker.plan) catch e {
    @notice = :problem(match e {
      NotOurs(_) => "Not written: someone else has made or changed the work order's file."
      io.Error(error) => "Not written: {error.unquoted()}"
    })

    return
  }

  @notice = :done("Wrote the work order, with {@picker.plan.jumpers.size.with_noun("jumper")}.")
}

// When the offered ports change, the selection returns to the best match.
fn App.reset_selection_and_notice(edit self) { (@selected, @notice) = (0, none) }
