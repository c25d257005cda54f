// A plain model of what reopening does to each jumper. It uses none of the program.
import ./generated { ModelJumper, cells, model_mm }
import ./session_model { Model }

// Returns what becomes of a jumper today, or else how the reason for dropping it begins.
pub fn work_out(model: Model, was: ModelJumper) -> (ModelJumper?, Text) {
  var ends = List<Text>()
  for label in [copy was.first, copy was.second] {
    port = model.room.ports.first_where(
      each_port => each_port.label.lower_ascii() == label.lower_ascii()
    ) else return (none, "{label} is no longer in the room.")
    if port.is_lit { return (none, "{port.label} is lit.") }
    if model.reserved_by(label) is some(name) {
      return (none, "{port.label} is reserved by {name}.")
    }

    ends.push(port.label)
  }

  (model.room.jumper(ends[0], ends[1]), "")
}

fn route_in(order: Str, at: Size) -> Text { cells(order.lines()[4 + at])[5] }

// Checks the list's rows against the order that was found, and the one that today's plan gives.
pub fn expect_changes(model: Model, rows: [Text], jumpers: [ModelJumper], found: Str, today: Str) {
  var expected = List<Text>(), kept = 0
  for at, was in jumpers {
    var details = List<Text>()
    (outcome, reason) = work_out(model, was)
    if outcome is some(now) {
      if now.length_mm != was.length_mm {
        details.push("Jumper: was {model_mm(was.length_mm)}, now {model_mm(now.length_mm)}")
      }

      if now.path_mm != was.path_mm {
        details.push("Tray path: was {model_mm(was.path_mm)}, now {model_mm(now.path_mm)}")
      }

      (old_route, new_route) = (route_in(found, at), route_in(today, kept))
      if old_route != new_route {
        details.extend(["Old route: {old_route}", "New route: {new_route}"])
      }

      kept += 1
    } else {
      details.push("Dropped: {reason}")
    }

    if not details.is_empty() {
      expected += ["{at + 1}. {was.first} to {was.second}"] + details
    }
  }

  // The model doesn't say why a pair is refused.
  expect expected == rows.map(row => {
    is_refusal = row.starts_with("Dropped: it needs ") or row.starts_with("Dropped: no tray route")
    if is_refusal { "Dropped: " } else { copy row }
  })
}
