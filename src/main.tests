// These tests run the real main on a fake terminal. Time is simulated, so waiting takes no time.
import file_details
import sockets { FakeSignals }
import system { FakeDisk, FakeEnv, FakeLog, FakeStdin, FakeStdout }
import unix { FakeTerminal }
import ./sample { example_text, plan_text, plan_with }

const quit = "\x11"
const write = "\x13"
const add_jumper = "r1 p2\rr2-\r\r"

fn disk_with_plan() -> FakeDisk {
  var disk = FakeDisk.new()
  disk.files["room.json"] = copy plan_text.bytes
  disk
}

with Env = FakeEnv { vars: Map(), arguments: ["room.json", "order.txt"] },
  Fs, Disk, FileInfo, FileControl = disk_with_plan(),
  Log = FakeLog.new(),
  Signals = FakeSignals.new(),
  Stdin = FakeStdin { input: [], stays_open: true },
  Stdout, Console = FakeStdout.new(),
  Terminal = FakeTerminal.new()

fn has_logged(text: Str) -> Bool { Log.lines.any(line => line.contains(text)) }

test "Ctrl-Q quits, and the terminal is put back" {
  run_as_written()  // If the key were lost, the program would rightly keep running.
  Stdin.after(1s, quit)
  expect main() == 0 and Terminal.mode is :normal
  expect Stdout.out.contains("R1-PP1-P2")
}

test "Ctrl-C isn't a success" {
  run_as_written()
  Stdin.after(1s, "\x03")
  expect main() == 130
}

test "the terminal is put back after SIGTERM" {
  run_as_written()
  Signals.after(1s, :term)
  _ = main()
  expect Terminal.mode is :normal and Signals.exit_signal == :term
}

test "a wrong command line exits with 2" {
  Env.arguments = ["room.json"]
  if each(false, true) { Env.arguments.extend(["order.txt", "extra.txt"]) }
  expect main() == 2
}

test "it says so if there's no terminal" {
  Terminal.attached = false
  expect main() == 1 and has_logged("can't use the terminal")
}

test "it says so if the plan file is missing" {
  run_as_written()
  _ = Fs.files.swap_remove("room.json")
  expect main() == 1 and has_logged("can't read the plan file")
}

test "it says what's wrong with the plan file" {
  run_as_written()
  Fs.files["room.json"] = copy plan_text.replace("1200", "1.2").bytes
  expect main() == 1 and has_logged(`isn't valid: "trays[0].length_mm": must be a whole number`)
}

test "the work order has the jumpers that were accepted, and not one undone or declined" {
  run_as_written()
  Stdin.after(1s, "r1 p3\rr1 p10\r\r\x1a{add_jumper}r3-\rr2-\r\x1b")
  Stdin.after(2s, "{write}{quit}")
  expect main() == 0 and Fs.files["room.json"] == plan_text
  expect Fs.files["order.txt"] == work_order.text(plan_with([("R1-PP1-P2", "R2-PP1-P1")])).bytes
}

test "it won't start on a work order that exists, or on the plan file itself" {
  run_as_written()
  Fs.files["order.txt"] = copy "yesterday's".bytes
  Env.arguments = ["room.json", each("order.txt", "room.json")]
  expect main() == 1 and has_logged("already exists")
}

test "it won't start if the work order's folder is missing" {
  run_as_written()
  Env.arguments = ["room.json", "orders/order.txt"]
  Stdin.after(1s, quit)
  expect main() == 1 and has_logged("can't use the work order's file")
}

fn can_make(path: Path) -> Bool {
  io.save_new(path, "") catch _ { return false }
  true
}

test "it starts just when the work order's file could be made, and starting changes no file" {
  run_as_written()
  Fs.files["orders/old.txt"] = copy "yesterday's".bytes
  file_details.make_folder("locked", 0o555)
  folder = each("", "orders/", "missing/", "locked/", "room.json/")
  name = each("new.txt", "old.txt", "new/", "x".repeat(300))
  Env.arguments = ["room.json", folder + name]
  Stdin.after(1s, quit)

  files_before = copy Fs.files
  exit_code = main()
  expect Fs.files == files_before
  expect exit_code == if can_make("{Env.args()[1]}") { 0 } else { 1 }
}

test "write and quit leaves the work order, and prints nothing more" {
  run_as_written()
  Stdin.after(1s, "{add_jumper}{quit}w")
  expect main() == 0 and Fs.files["order.txt"].starts_with("Work order: 1 jumper")
  expect not Stdout.out.contains("Take from stock")
}

test "a plan that wasn't written is printed, however the session ends" {
  run_as_written()
  Stdin.after(1s, add_jumper)
  if each(true, false) {
    Signals.after(2s, :term)
  } else {
    Stdin.after(2s, each("{quit}q", "\x03"))
  }

  _ = main()
  expect not Fs.files.has("order.txt") and has_logged("weren't written")
  expect Stdout.out.ends_with(work_order.text(plan_with([("R1-PP1-P2", "R2-PP1-P1")])))
}

test "README.md's example gives the jumper that it says" {
  run_as_written()
  Fs.files["room.json"] = example_text().into_bytes()
  Stdin.after(1s, "r12 pp3 17\rr23 p5\r\r{write}{quit}")
  expect main() == 0
  expect Fs.files["order.txt"].contains("R12-PP3-P17  R23-PP1-P5  7,000 mm   5,250 mm")
}
