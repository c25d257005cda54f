// These tests run the real main on a fake terminal. Time is simulated, so waiting takes no time.
import file_details
import sockets { FakeSignals }
import system { FakeDisk, FakeEnv, FakeLog, FakeStdin, FakeStdout }
import unix { FakeTerminal }
import ./keys { escape, interrupt, quit, redraw, undo, write }
import ./room_file { FilePanel, RoomFile }
import ./sample { example_file, example_text, monday_text, plan_text, plan_with, sample_file }

const add_jumper = "r1 p2\rr2-\r\r"

fn disk_with_plan() -> FakeDisk {
  var disk = FakeDisk.new()
  disk.files["room.json"] = copy plan_text.bytes
  disk
}

with Env = FakeEnv { vars: Map(), arguments: ["room.json", "order.txt"] },
  Fs, Disk, FileInfo, FileControl = disk_with_plan(),
  Log = FakeLog.new(),
  Signals = FakeSignals.new(),
  Stdin = FakeStdin { input: [], stays_open: true },
  Stdout, Console = FakeStdout.new(),
  Terminal = FakeTerminal.new()

fn put_file(name: Str, text: Str) { Fs.files[name] = copy text.bytes }

fn has_logged(text: Str) -> Bool { Log.lines.any(line => line.contains(text)) }

test "Ctrl-Q quits, and the terminal is put back" {
  run_as_written()  // If the key were lost, the program would rightly keep running.
  Stdin.after(1s, quit)
  expect main() == 0 and Terminal.mode is :normal
  expect Stdout.out.contains("R1-PP1-P2")
}

test "Ctrl-C isn't a success" {
  run_as_written()
  Stdin.after(1s, interrupt)
  expect main() == 130
}

test "the terminal is put back after SIGTERM" {
  run_as_written()
  Signals.after(1s, :term)
  _ = main()
  expect Terminal.mode is :normal and Signals.exit_signal == :term
}

test "a wrong command line exits with 2" {
  Env.arguments = ["room.json"]
  if each(false, true) { Env.arguments.extend(["order.txt", "--extra"]) }
  expect main() == 2
}

test "it says so if there's no terminal" {
  Terminal.attached = false
  expect main() == 1 and has_logged("can't use the terminal")
}

test "it says so if the plan file is missing" {
  run_as_written()
  _ = Fs.files.swap_remove("room.json")
  expect main() == 1 and has_logged("can't read the plan file")
}

test "it says what's wrong with the plan file" {
  run_as_written()
  Fs.files["room.json"] = copy plan_text.replace("1200", "1.2").bytes
  expect main() == 1 and has_logged(`isn't valid: "trays[0].length_mm": must be a whole number`)
}

test "names in what's wrong with the plan file keep their spelling" {
  run_as_written()
  (one, other) = each(("East", "east"), ("S\u{fc}d", "Su\u{308}d"))
  file = sample_file().with_panel_at("R3-PP1", one).with_panel_at("R4-PP1", other)
  put_file("room.json", file.text())
  expect main() == 1 and has_logged("\"{one}\"") and has_logged("\"{other}\"")
}

test "the work order has the jumpers that were accepted, and not one undone or declined" {
  run_as_written()
  Stdin.after(1s, "r1 p3\rr1 p10\r\r{undo}{add_jumper}r3-\rr2-\r{escape}")
  Stdin.after(2s, "{write}{quit}")
  expect main() == 0 and Fs.files["room.json"] == plan_text
  expect Fs.files["order.txt"] == work_order.text(plan_with([("R1-PP1-P2", "R2-PP1-P1")])).bytes
}

test "it won't start on a work order that exists, or on the plan file itself" {
  run_as_written()
  Fs.files["order.txt"] = copy "yesterday's".bytes
  Env.arguments = ["room.json", each("order.txt", "room.json")]
  expect main() == 1 and has_logged("already exists") and has_logged("--reopen")
}

test "it won't start if the work order's folder is missing" {
  run_as_written()
  Env.arguments = ["room.json", "orders/order.txt"]
  Stdin.after(1s, quit)
  expect main() == 1 and has_logged("can't use the work order's file")
}

fn can_make(path: Path) -> Bool {
  io.save_new(path, "") catch _ { return false }
  true
}

test "it starts just when the work order's file could be made, and starting changes no file" {
  run_as_written()
  Fs.files["orders/old.txt"] = copy "yesterday's".bytes
  file_details.make_folder("locked", 0o555)
  folder = each("", "orders/", "missing/", "locked/", "room.json/")
  name = each("new.txt", "old.txt", "new/", "x".repeat(300))
  Env.arguments = ["room.json", folder + name]
  Stdin.after(1s, quit)

  files_before = copy Fs.files
  exit_code = main()
  expect Fs.files == files_before
  expect exit_code == if can_make("{Env.args()[1]}") { 0 } else { 1 }
}

test "write and quit leaves the work order, and prints nothing more" {
  run_as_written()
  Stdin.after(1s, "{add_jumper}{quit}w")
  expect main() == 0 and Fs.files["order.txt"].starts_with("Work order: 1 jumper")
  expect not Stdout.out.contains("Take from stock")
}

test "a plan that wasn't written is printed, however the session ends" {
  run_as_written()
  Stdin.after(1s, add_jumper)
  if each(true, false) {
    Signals.after(2s, :term)
  } else {
    Stdin.after(2s, each("{quit}q", interrupt))
  }

  _ = main()
  expect not Fs.files.has("order.txt") and has_logged("weren't written")
  expect Stdout.out.ends_with(work_order.text(plan_with([("R1-PP1-P2", "R2-PP1-P1")])))
}

test "README.md's examples write the order that it shows, reopen it and plan around it" {
  run_as_written()
  put_file("room.json", example_text())
  Stdin.after(1s, "r12 pp3 17\rr23 p5\r\r{write}{quit}")
  expect main() == 0
  expect Fs.files["order.txt"] == """
    Work order: 1 jumper
    Slack: 300 mm at each end

    No.  From         To            Jumper  Tray path  Route
      1  R12-PP3-P17  R23-PP1-P5  7,000 mm   5,250 mm  R12 > R13 > East > R23

    Take from stock
    1 x  7,000 mm

    """

  (command_line, reason) = each(
    ("room.json order.txt --reopen", "already in the plan"),
    ("room.json tuesday.txt order.txt", "reserved by order.txt"),
    ("room.json order.txt order.txt --reopen", "already in the plan"),
  )
  Env.arguments = command_line.words().map(word => copy word)
  Stdin.after(1s, "r12 pp3 17{redraw}")
  Stdin.after(2s, quit)
  expect main() == 0 and has_shown("R12-PP3-P17 is {reason}.")
}

// Sets up the room in examples/ and mon.txt, and gives this command line.
fn start_with_monday(command_line: Str) {
  run_as_written()
  put_file("room.json", example_text())
  put_file("mon.txt", monday_text)
  Env.arguments = command_line.words().map(word => copy word)
}

// Only the cells that change are sent, so without a `redraw` a text may come in pieces.
fn has_shown(text: Str) -> Bool { Stdout.out.contains(text) }

test "another order's ports are reserved, under its name as it was given" {
  start_with_monday("room.json tue.txt ./mon.txt mon.txt")
  Stdin.after(1s, "r12 pp3 17\r{redraw}")
  Stdin.after(2s, "{write}{quit}")
  expect main() == 0 and has_shown("147 free ports")
  expect has_shown("Refused: R12-PP3-P17 is reserved by ./mon.txt.")
  expect Fs.files["mon.txt"] == monday_text and Fs.files["tue.txt"] == "Work order: 0 jumpers\n"
}

test "a new order is skipped among the others, however its path is spelled" {
  start_with_monday("room.json tue.txt mon.txt {each("tue.txt", "./tue.txt", "old/../tue.txt")}")
  put_file("old/sun.txt", "")
  Stdin.after(1s, quit)
  expect main() == 0 and has_shown("147 free ports")
}

// Makes one of the files that can't be used as a work order, and returns its name.
fn unusable_order() -> Text {
  put_file("noted.txt", "{monday_text}Done up to 2\n")
  put_file("short.txt", monday_text.trim_suffix("1 x  7,000 mm\n"))
  put_file("twice.txt", monday_text.replace("R12-PP1-P5", "R23-PP1-P5"))
  put_file("empty.txt", "")
  put_file("folder/mon.txt", monday_text)
  put_file("locked.txt", monday_text)
  Fs.denied = ["locked.txt"]
  Fs.files["binary.txt"] = [0xff, 0xfe]
  each(
    "noted.txt",
    "short.txt",
    "twice.txt",
    "empty.txt",
    "room.json",
    "missing.txt",
    "folder",
    "locked.txt",
    "binary.txt",
    "mon.txt/x",
    "tue.txt/tue.txt",
    "missing/tue.txt",
    "folder/tue.txt",
  )
}

fn expect_refused_at_start(name: Str) {
  files_before = copy Fs.files
  Stdin.after(1s, quit)
  expect main() == 1 and has_logged(name) and Fs.files == files_before
}

test "it won't start if another order can't be used, and says which" {
  start_with_monday("room.json tue.txt mon.txt")
  name = unusable_order()
  Env.arguments.push(name)
  expect_refused_at_start(name)
  expect not has_logged("mon.txt ")
}

test "it won't start if a reopened order can't be used, and says which" {
  start_with_monday("room.json")
  name = unusable_order()
  Env.arguments.extend([name, "--reopen"])
  expect_refused_at_start(name)
}

test "of several mistakes, it names the plan file's first, then ORDER's and then an OTHER's" {
  stray_lit = example_file().with_lit("R11-PP1", "P99")
  (file, option, message) = each(
    (stray_lit.with_tray_start("East", "R23", "east"), "", `"east" and "East"`),
    (stray_lit, "", "lists P99 as lit"),
    (example_file(), "", "the work order's file already exists"),
    (example_file(), "--reopen", `can't read a work order: "gone.txt"`),
  )
  start_with_monday("room.json mon.txt gone.txt {option}")
  put_file("room.json", file.text())
  expect main() == 1 and Log.lines.size == 1 and has_logged(message)
}

test "it won't reopen an order that it couldn't write" {
  start_with_monday("room.json old/mon.txt --reopen")
  put_file("old/mon.txt", monday_text)
  (path, mode) = each(("old", 0o555), ("old/mon.txt", 0o444))
  file_details.chmod(system.any_path(path), mode)
  expect_refused_at_start("old/mon.txt")
}

test "a reopened order's jumpers are in the plan, and quitting leaves its file as it was" {
  start_with_monday(each("room.json mon.txt --reopen", "--reopen room.json mon.txt"))
  Stdin.after(1s, "r12 pp3 17{redraw}")
  Stdin.after(2s, quit)
  files_before = copy Fs.files
  expect main() == 0 and Fs.files == files_before
  expect has_shown("Plan: 3 jumpers")
    and has_shown("147 free ports")
    and not has_shown("not written")
  expect has_shown("R12-PP3-P17 is already in the plan.") and Log.lines.is_empty()
}

test "after an undo and another jumper, the order is what a single session would write" {
  start_with_monday("room.json mon.txt --reopen")
  Stdin.after(1s, "{undo}{redraw}")
  Stdin.after(2s, "r13 pp1 p3\rmdf pp1 p4\r\r{write}{quit}")
  expect main() == 0 and has_shown("Took back R11-PP1-P3 to R12-PP1-P5.")

  Env.arguments = ["room.json", "single.txt"]
  Stdin.after(
    1s,
    "r12 pp3 p17\rr23 p5\r\rr13 pp1 p2\rr23 p6\r\rr13 pp1 p3\rmdf p4\r\r{write}{quit}",
  )
  expect main() == 0 and Fs.files["mon.txt"] == Fs.files["single.txt"]
  expect Fs.files["mon.txt"].contains("3  R13-PP1-P3   MDF-PP1-P4  10,000 mm")
}

test "stray Enters leave the list up, so Ctrl-S can't drop a jumper unseen" {
  start_with_monday("room.json mon.txt --reopen")
  put_file("room.json", example_file().with_lit("R23-PP1", "P6").text())
  Stdin.after(1s, "\r\r{write}")
  Stdin.after(2s, quit)
  expect main() == 0 and Fs.files["mon.txt"] == monday_text
  expect has_shown("Dropped: R23-PP1-P6 is lit.") and not has_shown("First end")
}

fn start_with_more_slack() {
  start_with_monday("room.json mon.txt --reopen")
  put_file("room.json", example_file().with_slack(400).text())
}

test "with more slack, the order that's written takes longer jumpers from stock" {
  start_with_more_slack()
  Stdin.after(1s, escape)
  Stdin.after(2s, "{write}{quit}")
  expect main() == 0 and has_shown("was 5,000 mm, now 7,000 mm")
  expect Fs.files["mon.txt"].ends_with("Take from stock\n1 x  3,000 mm\n2 x  7,000 mm\n")
}

test "a reopened plan that isn't written is printed, unless the session ends at the list" {
  start_with_more_slack()
  (keys, exit_code, goes_on) =
    each((quit, 0, false), (interrupt, 130, false), ("{quit}q", 0, true), (interrupt, 130, true))
  if goes_on { Stdin.after(1s, escape) }
  Stdin.after(2s, keys)
  expect main() == exit_code and Fs.files["mon.txt"] == monday_text
  expect has_shown("Take from stock") == goes_on
}

test "a reopened order is skipped among the others, whose ports it then gives up" {
  start_with_monday("room.json wed.txt")
  Stdin.after(1s, "r13 pp1 p2\rr21 pp2 p1\r\r{write}{quit}")
  expect main() == 0
  wednesday = copy Fs.files["wed.txt"]

  file_details.make_symlink("mon.txt", "link.txt")
  file_details.make_hard_link("mon.txt", "twin.txt")
  itself = each("./mon.txt", "mon.txt", "link.txt", "twin.txt")
  Env.arguments = ["room.json", "mon.txt", itself, "wed.txt", "--reopen"]
  Stdout.out = ""
  Stdin.after(1s, escape)
  Stdin.after(2s, redraw)
  Stdin.after(3s, "r23 pp1 p6\r{redraw}")
  Stdin.after(4s, "{write}{quit}")
  expect main() == 0 and Fs.files["wed.txt"] == wednesday
  expect has_shown("written: 1 jumper") and has_shown("2. R13-PP1-P2 to R23-PP1-P6")
  expect has_shown("Dropped: R13-PP1-P2 is reserved by wed.txt.")
  expect has_shown("147 free ports") and has_shown("Second end, from R23-PP1-P6")
  expect Fs.files["mon.txt"].contains("2  R11-PP1-P3")
}

fn odd_room() -> RoomFile {
  panel = FilePanel { name: "Hall  2 東", tray_point: "X > Y", ports: ["A  1", "1,000 mm"] }
  RoomFile { stock_mm: [1000], panels: [panel] }
}

test "an order with odd labels, or with no jumpers, can be reopened and planned around" {
  start_with_monday("room.json odd.txt")
  put_file("room.json", odd_room().text())
  (keys, plan_title, free) =
    each(("\r\r\r", "Plan: 1 jumper", "0 free"), ("", "Plan: 0 jumpers", "2 free"))
  Stdin.after(1s, "{keys}{write}{quit}")
  expect main() == 0

  is_reopened = each(true, false)
  Env.arguments = if is_reopened {
    ["room.json", "odd.txt", "--reopen"]
  } else {
    ["room.json", "new.txt", "odd.txt"]
  }

  Stdout.out = ""
  Stdin.after(1s, quit)
  expect main() == 0 and has_shown(free) and not has_shown("not written")
  expect has_shown(if is_reopened { plan_title } else { "Plan: 0 jumpers" })
}
