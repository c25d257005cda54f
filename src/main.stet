// jumper-picker PLAN ORDER [OTHER ...] [--reopen]
import cli
import io
import screen_io { ScreenIo }
import system
import terminal
import extra/term_ui as ui
import ./app { App }
import ./order_file
import ./order_reader
import ./other_orders { OtherOrder }
import ./plan_file
import ./room { Room }
import ./view
import ./work_order { WorkOrder }

// Nothing changes a file but the one function that won't replace someone else's. A rehearsal is
// proved to save nothing.
claim never uses files except [files.read, order_file.OrderFile.write, order_file.rehearse_write]

// Picks fiber jumpers for the room that PLAN describes, and writes their work order to ORDER.
data Options {
  plan: cli.File,          // the room's panels, ports, trays and stock lengths, as JSON
  order: cli.File,         // a file that doesn't exist yet, unless it's reopened
  others: List<cli.File>,  // work orders that haven't been patched yet, whose ports are reserved
  reopen: Bool,            // start with the jumpers that ORDER already has
}

Options is cli.Cli { plan as "PLAN", order as "ORDER", others as "OTHER" }

// How long the program has to finish after a signal such as SIGTERM.
const time_to_stop = 5s

type Failure { message: LogLine }

fn load_room(path: Path) -> Room {
  text = io.read_text(path) catch e { fail Failure { message: "can't read the plan file: {e}" } }
  plan_file.parse(text) catch e {
    fail Failure { message: "the plan file isn't valid: {system.unquoted_line(e.reason)}" }
  }
}

fn load_order(file: cli.File) -> WorkOrder {
  text = io.read_text(file.path()) catch e {
    fail Failure { message: "can't read a work order: {e}" }
  }

  order_reader.parse(text) catch e {
    fail Failure {
      message: match e {
        :not_whole => "{file} isn't a whole work order, as the console writes one"
        :port_twice(label) => "{file} isn't a whole work order, since it has {label} twice"
      },
    }
  }
}

fn load_others(files: [cli.File], order_path: Path) -> List<OtherOrder> {
  var others = List<OtherOrder>()
  for file in files {
    if not is_order(file.path(), order_path) {
      others.push(OtherOrder { name: file.text(), order: load_order(file) })
    }
  }

  others
}

// A path that can't be followed isn't the order's, which has been checked. Reading it will say why.
fn is_order(path: Path, order_path: Path) -> Bool {
  {
    if io.is_same_file(path, order_path) { return true }

    // A new order has no file yet, so only its place can be compared.
    io.is_within(path, order_path) and io.is_within(order_path, path)
  } catch io.Error(_) {
    false
  }
}

// If the work order can't be written, it's better to learn that before the work is done.
fn check_can_write(order_path: Path, may_exist: Bool) {
  {
    if not may_exist and io.exists(order_path) {
      fail Failure {
        message: "the work order's file already exists, so give --reopen or choose another name",
      }
    }

    order_file.rehearse_write(order_path)
  } catch io.Error(e) {
    fail Failure { message: "can't use the work order's file: {e}" }
  }
}

// Takes over the terminal, runs the view until it ends, and then puts the terminal back.
fn run_on_screen(edit app: App) -> ui.Ending {
  (ending, received) = terminal.full_screen(time_to_stop, screen => with ScreenIo = screen.io() {
    ui.run(edit app, (edit draft, edit provider) => with ui.View = edit provider {
      view.show(edit draft)
    })
  }) catch e {
    fail Failure { message: "can't use the terminal: {e}" }
  }

  // If a signal stopped the program, it exits by that signal once main has returned.
  if received is some(signal) { Signals.exit_with_signal(signal) }
  ending
}

fn open(options: Options) -> App {
  room = load_room(options.plan.path())
  order_path = options.order.path()
  reopened = if options.reopen { some(load_order(options.order)) } else { none }
  check_can_write(order_path, may_exist: options.reopen)
  others = load_others(options.others, order_path)
  match reopened {
    some(found) => App.reopen(room, order_path, found, others)
    none => App.new(room, order_path, others)
  }
}

fn run(options: Options) -> u8 {
  var app = open(options)
  ending = run_on_screen(edit app)

  // This is the only copy if the file can't be written, or if Ctrl-C was a slip. Before picking
  // has started there's nothing to lose, since reopening gives the same plan again.
  if app.is_picking() and app.has_unwritten_changes() {
    Log.line("jumper-picker: the plan's last changes weren't written, so it's printed here")
    Console.print(work_order.text(app.picker.plan).trim_end())
  }

  match ending {
    :quit => 0
    :interrupted => 130  // as a shell reports Ctrl-C
  }
}

fn main() -> u8 {
  options = cli.read<Options>("jumper-picker") catch e { return cli.report(e) }
  run(options) catch failure { io.report(1, "jumper-picker: {failure.message}") }
}
