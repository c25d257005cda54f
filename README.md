# Jumper Picker Console

A full-screen picker for patching fiber. Type fragments of a port's label to choose each end of a jumper, and it names the shortest stock jumper that reaches along the trays. Ports that are lit, already planned or reserved by another work order aren't offered.

    stet build
    tmp/main examples/room.json order.txt

Type `r12 pp3 17` and Enter, and then `r23 p5` and Enter. It proposes a 7,000 mm jumper for a tray path of 5,250 mm. Enter accepts that, Ctrl-S writes order.txt, and Ctrl-Q quits.

| Key | What it does |
|-|-|
| Letters and digits | Narrow the list. Case doesn't matter, and spaces separate fragments, which may be in any order |
| Up, Down, Page Up, Page Down | Move through the list |
| Enter | Chooses the selected port, or accepts the proposed jumper |
| Esc | Drops the proposal, or else the typed text, or else the first end |
| Ctrl-Z | Takes back the plan's last jumper |
| Ctrl-X | Takes out the jumper that you've typed one end of |
| Ctrl-R | Puts back the latest jumper that you took out or undid, and that has no end in the plan |
| Ctrl-S | Writes the work order |
| Tab | Moves to the plan, to scroll it, and back |
| Ctrl-Q | Quits, and asks first if there are changes to write |

While you choose the second end, the first end's label is in the list's title, or above the list if it's too long for that. It's cut only on a terminal that's too small for it, and then it keeps its end.

While a proposal or the question about quitting is open, only the keys that it lists work, and Ctrl-C.

The work order's file mustn't exist yet, unless you reopen it, and its folder has to be one that you can write to. The order is written only when you ask. Each write replaces it with the whole plan, numbered from 1, and is refused if someone else has made or changed the file meanwhile. If the session ends with changes that aren't written, the order is printed on the terminal instead. If the terminal itself closes, as when a remote connection drops, those changes are lost.

## Taking a jumper out, and putting it back
Type either end of a jumper in your plan, so that your text points at just that port (see below), and press Ctrl-X. The jumper leaves the plan, the later ones move up, and its ports are free.

Ctrl-R puts back the jumper that you last took out or undid in this session, with the number that it had, or last if the plan is too short for that. Press it again for the one before that, even if you've added jumpers or written the order since. Both keys leave your text and your first end alone.

Ctrl-R passes over any jumper that has an end in your plan, and puts back the latest that hasn't. Those that it passes over are remembered in their order, and can go back once their ports are free. If it passes over them all, it says what's in the way of the latest. It's also refused if the jumper that would go back has your first end: drop that with Esc and try again.

## From one day to the next
The command line is `PLAN ORDER [OTHER ...]`, with the option `--reopen`. This adds to Monday's order, and plans around all the others in its folder:

    tmp/main room.json orders/mon.txt orders/*.txt --reopen

**With `--reopen`,** your plan starts with ORDER's jumpers, and they're like any that you accepted. Each is worked out afresh from today's plan file. It's dropped if an end has left the room, is lit or is reserved, or if the pair would now be refused. Otherwise it gets today's route, and the shortest stock jumper that reaches today.

If any jumper is dropped, or has a new length, tray path or route, the screen first lists those. Up, Down, Page Up and Page Down scroll the list, Esc goes on to picking, and Ctrl-Q quits. Enter does nothing there. The file stays as it is until you write. That replaces it with the whole plan, and is refused if someone has changed it since you opened it. If the file has been removed, it's made again. But if ORDER is a link whose file has been removed, writing is refused, with the message that someone else has made or changed the file.

**Each OTHER** is a work order that hasn't been patched yet. Both ends of its jumpers are reserved, so they aren't offered, and typing one tells you which order has it. ORDER itself is skipped among them.

**Orders that you don't name reserve nothing.** The OTHERs are read once, at the start, so a jumper that someone adds to one later isn't seen either. Sessions that are open at once don't see each other's ports. In each of these cases, two orders can still send people to the same port.

The console won't start if a reopened ORDER or an OTHER is missing, can't be read or isn't a whole work order, as when it's cut short, has a note added or has a port twice. But a note at the end of a jumper's row can't be told from a tray point's name, so it's read as part of the route.

## Typing a port that's taken
Typed text *points at* certain ports, whether they can be offered or not. Of these three tests, which ignore case, the first that any port of the room passes decides which:

1. The text is the port's whole label, as in `r12-pp3-p7`.
2. It has exactly the label's parts, as in `r12-pp3 p7`. Dashes and spaces both separate parts, in your text and in a label. If any label has them in your order, the text points at those labels alone, so `a 1 2` points at A-1-2 and not at A-2-1. Otherwise any order will do, as in `p7 r12 pp3`.
3. It has at least one number, and the label has its fragments in order, as in `12 3 7`. Each typed number must be a whole number of the label at the place where it matches. Letters and a number that are typed together match only with no other number in between. So `r2` points at R2, R02 and Rack 2, but not at R12 or R12-PP2, and `pp3` doesn't point at PP1-P3.

If any port that it points at can be offered, one of those is on the top row. If none can, the screen says why, naming the first in the plan file's order, and Enter on the top row refuses. You can still take a port from a lower row.

The console doesn't guess further, and gives no warning for a near match. Loose text that also points at a free port takes the top row: in the example, `r12 p1` gives R12-PP1-P5 with no warning, though R12-PP1-P1 is lit. Text that points at no port takes the top row too, so `7 pp3 r12` gives R12-PP3-P17. Parts that are out of order can point at two ports, as `2 1 a` does at A-1-2 and A-2-1.

In the third test a rack's letter isn't kept whole, so `a pp1 p7` points at RACK-B-PP1-P7 too, and `r12 pp3 7` at R12A-PP3-P7. Only 0 to 9 are digits, so a number in full-width or Arabic digits isn't kept whole either. To be sure of a port, type its whole label, with the dashes.

## The plan file
```json
{
  "slack_mm": 300,
  "stock_mm": [2000, 3000, 5000],
  "trays": [{"from": "R11", "to": "R12", "length_mm": 600}],
  "panels": [
    {"name": "R11-PP1", "tray_point": "R11", "drop_mm": 400, "ports": ["P1", "P2"], "lit": ["P1"]},
    {"name": "R12-PP3", "tray_point": "R12", "drop_mm": 650, "ports": ["P17"], "lit": []}
  ]
}
```
Every field is required, and lengths are whole millimetres. A port's label is its panel's name, a dash and its own name. A tray joins two named points, in both directions. A panel's fiber meets the trays at its `tray_point`, after `drop_mm`.

Spell each tray point in one way, on trays and panels alike. If two spellings would count as the same label, the console names both and won't start. That covers `East` and `east`, and the ü of Süd as one character and as two. **Other misspellings can't be told from real points.** With `Sud` for `Süd` on one tray, the trays don't join there, so a pair may get a longer route or be refused, with no warning about the name.

The tray path is both drops and the shortest route along the trays. A jumper has to cover that, and `slack_mm` at each end. So R11-PP1-P2 to R12-PP3-P17 needs 400 + 600 + 650 + 2 × 300 = 2,250 mm, and gets a jumper of 3,000.

## What's proved
For any plan file that's accepted, any work orders that are read, and any choosing, accepting, undoing, taking out and putting back:
- **The room is the plan file's.** It has the file's trays, stock, slack and ports, and no others. Each port has its own panel's drop and tray point, and is lit just when that panel says so. No two ports share a label, and the session never changes the room.
- **No tray point has two spellings** that would count as the same label.
- **No port is offered that is lit, reserved, in the plan or the first end.** Every other port that the search finds is offered.
- **A port is reserved just when one of the other orders has its label,** and is then in no jumper of the plan. If several orders have it, it's reserved by the first.
- **If the text points at a port that can be offered, the top row is one that it points at.** If it points only at ports that can't be offered, the warning is about the first of them in the plan file.
- **A jumper's route is real, and none is shorter.** It follows the file's trays from one end's tray point to the other's, and its length is their sum.
- **Every proposed or planned jumper is the shortest in stock that covers** that route, both drops and the slack at both ends. A pair is refused just when no stock length would reach along any route.
- **Every jumper joins two different ports** of the room, neither of them lit, and no port is in two jumpers.
- **Choosing takes the selected port.** It's refused just when the list is empty, when no stock jumper joins the pair, or when you're on the top row and your text points only at ports that can't be offered.
- **Accepting adds the proposed jumper** to the end of the plan. Undo removes the last one and no other, and frees its ports.
- **Taking out removes a jumper just when the text points at exactly one port, and that's one of its ends.** Its ports are then free.
- **Putting back restores the latest jumper that was taken out or undone, isn't back yet and has no end in the plan.** It has the same ends, length and route as before, and the same number, or goes last if the plan is too short. Putting back is refused just when there's no such jumper, or one of its ends is the first end. Those that are passed over are remembered in their order. A session starts with nothing to put back, and forgets no jumper that has left the plan.
- **Taking out and putting back leave the rest alone:** the other jumpers, their order, your text and your first end. A refusal leaves the plan as it was. Nothing but accepting, undoing, taking out and putting back changes the plan.
- **A reopened plan starts with just the order's jumpers that can be kept,** in order, with their From and To. The list of changes has just those that are dropped or have a new length, tray path or route, each with its number. A dropped jumper really has an end that's gone, lit or reserved, or ends that can't be joined, whichever the list says.
- **A reopened plan starts as not written just when** its work order would differ from the order that was read.
- **The work order's rows are the plan's jumpers,** one each and in order, with their own labels, lengths and routes. Its stock list has each length that's used once, with the number of jumpers of that length.
- **A write saves the current plan's order,** and the session counts it as written just when the save has succeeded. After a write or a reopening, a plan with any other jumpers counts as not written. In a new order that hasn't been written yet, that's only tested. Nothing else in the program changes a file.

**Which port a label or your text means is only tested.** The proofs about the top row, taking out, reserved ports and reopening all assume that the right port was found.

These proofs rely on the claims of Stet's libraries, including its JSON reader and its graph search. They're about calls that return, so they don't rule out a panic or a hang. They don't cover the command line, the screen and its keys, the layout of the work order or the disk.

## What's checked at run time
Each write first reads the work order's file, and is refused unless that's missing or holds the order that this session reopened, or one that it has written or tried to write. It's proved that no write skips this check. A missing file is made only if its name is still free. Sessions take turns, but if another program, such as an editor, saves over the session's order in the instant between the check and the next write, its change is lost.

Each work order that's read is laid out again, and is refused unless that gives exactly the same text and no port is in it twice. It's proved that no text is accepted without passing both checks.

## What's only tested
- That a valid plan file is accepted, and that a malformed one is refused. Clashing labels, stray lit ports and which spellings of tray points clash are tried on generated files.
- Finding a port by its whole label, in any case, whether that's typed or read from a work order.
- Matching, ranking and highlighting labels by their fragments.
- Which ports fragments point at, and the words of the warning. Generated sessions aim at ports in many spellings, and are compared with a plain model, as are jumbled texts and labels. Halls, racks, panels and ports are named in generated rooms where their numbers overlap, and a label's parts are typed in rooms where other labels have the same ones.
- The screen and its keys: that the row drawn as selected is the port that Enter takes, and that the jumper shown is the one accepted and written. Generated sessions in generated rooms are compared with a plain model after every step, and then replayed with all their keys sent at once. Quitting is tried on fixed sessions.
- Ctrl-X and Ctrl-R on the screen: what they say, and that they do nothing while a proposal, the question about quitting or the list of changes is open. The help is tried at 80 by 24.
- Showing the first end, with generated labels on terminals of many sizes.
- Laying out the work order's heading and tables as text, which is read back in generated rooms.
- That every work order can be read back, with generated names that have runs of spaces, wide or invisible letters, or text that looks like a length.
- The list after reopening: its words and values, against a plain model in generated rooms that have changed, that all of a long one can be read at 80 by 24, and that it stays up until Esc.
- Saving the work order: with a failing disk, a power cut, two sessions at once, and another program that makes the file first.
- Starting and stopping: opening the files that the command line names, skipping ORDER among the OTHERs, refusing a work order that couldn't be read or written, the exit codes, and printing a plan that wasn't written.
- The built program, on a terminal, in a room of 96,000 ports, with an order of 36,000 jumpers.
