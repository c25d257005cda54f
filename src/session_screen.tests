// Compares what's on the screen with the model of the session.
import ./generated { ModelJumper, model_mm }
import ./screen { Screen }
import ./session_model { Model }

// The screen is low, so that the list of ports often has to scroll.
pub const screen_size = (100, 13)
const input_columns = 40
pub const port_rows = 7
const plan_rows = 9

pub fn expect_proposal(model: Model, screen: Screen, proposal: ModelJumper) {
  expect screen.proposes("From", proposal.first) and screen.proposes("To", proposal.second)
  expect screen.proposes("Tray path", model_mm(proposal.path_mm))
  expect screen.proposes("Needs", model_mm(proposal.path_mm + 2 * model.room.slack_mm))
  expect screen.proposes("Jumper", model_mm(proposal.length_mm))
}

pub fn expect_ports(model: Model, screen: Screen, is_searching: Bool) {
  title = if model.first is some(first) { "Second end, from {first}" } else { "First end" }
  expect screen.text().starts_with("╭ {title} ─")

  offered = model.offered()
  if model.typed.char_count() < input_columns {
    expect screen.typed()
      == if model.typed.is_empty() { "Type part of a label" } else { model.typed.trim() }
  } else {
    expect not screen.typed().is_empty() and model.typed.trim().ends_with(screen.typed())
  }

  expect screen.count().starts_with("{offered.size} free port")

  listed = Set.of(screen.offered())
  expect listed.size == min(offered.size, port_rows) and Set.of(offered).has_all(listed)

  // Enter takes the selected row, so the technician has to be able to see which one that is.
  selected = screen.selected()
  expect if is_searching and not offered.is_empty() {
    listed.has(selected)
  } else {
    selected.is_empty()
  }
}

// The top row is a port that the text points at, or else the screen says why it can't be.
pub fn expect_pointing(model: Model, screen: Screen) {
  wanted = model.pointed_at().filter(label => model.can_choose(label))
  expect wanted.is_empty() or wanted.has(screen.top_row())
  expect notice(screen) == (model.warning() else "")
}

pub fn expect_plan(model: Model, screen: Screen) {
  expect screen.contains("Plan: {model.jumpers.size} jumper")
  expect screen.contains(", not written")
    == (model.stale_order is not none or model.jumpers != (model.written else []))

  shown = screen.plan_rows().map(row => row.join(", "))
  rows =
    model.jumpers.map(jumper => "{jumper.first} to {jumper.second}, {model_mm(jumper.length_mm)}")
  expect shown.size == min(rows.size, plan_rows)
  expect any skipped in 0..=rows.size - shown.size { rows[skipped..skipped + shown.size] == shown }
}

pub fn notice(screen: Screen) -> Text { screen.lines()[screen_size.1 - 2] }
