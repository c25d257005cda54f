# Jumper Picker Console

This console is for technicians who patch fiber in a room with thousands of ports. You type fragments of a port's label to choose each end of a jumper, and it names the shortest stock jumper that reaches along the trays. It never offers a port that is lit, already in your plan or reserved by another work order that you name. When you're done, it writes your plan as a work order, to print and take into the room.

## Your first work order
Build the console, and give it a plan file, which describes the room, and a name for the new work order. Run these commands in the project's folder:

    stet build
    tmp/main examples/room.json order.txt

1. Type `r12 pp3 17` and press Enter. That chooses R12-PP3-P17 as the first end.
2. Type `r23 p5` and press Enter. The console proposes a 7,000 mm jumper to R23-PP1-P5.
3. Press Enter to accept the jumper.
4. Press Ctrl-S to write the work order, and Ctrl-Q to quit.

The file order.txt now holds this:

```
Work order: 1 jumper
Slack: 300 mm at each end

No.  From         To            Jumper  Tray path  Route
  1  R12-PP3-P17  R23-PP1-P5  7,000 mm   5,250 mm  R12 > R13 > East > R23

Take from stock
1 x  7,000 mm
```

A new order's file mustn't exist yet, and its folder has to be one that you can write to. The order is written only when you ask, and each write replaces it with the whole plan, numbered from 1. If the session ends with changes that aren't written, the order is printed on the terminal instead.

## The keys
| Key | What it does |
|-|-|
| Letters and digits | Narrow the list. Case doesn't matter, and spaces separate fragments, which may be in any order |
| Up, Down, Page Up, Page Down | Move through the list |
| Enter | Chooses the selected port, or accepts the proposed jumper |
| Esc | Drops the proposal, or else the typed text, or else the first end |
| Ctrl-Z | Takes back the plan's last jumper |
| Ctrl-X | Takes out the jumper that you've typed one end of |
| Ctrl-R | Puts back the latest jumper that you took out or undid, and that has no end in the plan |
| Ctrl-S | Writes the work order |
| Tab | Moves to the plan, to scroll it, and back |
| Ctrl-Q | Quits, and asks first if there are changes to write |

While you choose the second end, the first end's label is in the list's title, or above the list if it's too long for that. While a proposal or the question about quitting is open, only Ctrl-C and the keys that it lists work.

## Typing a port that's taken
If you type a port that you can't have, the console tells you why, so that you don't take a similar one by mistake. To be sure of a port, type its whole label, with the dashes.

Typed text *points at* certain ports, whether they can be offered or not. Of these three tests, which ignore case, the first that any port of the room passes decides which:

1. The text is the port's whole label, as in `r12-pp3-p7`.
2. It has exactly the label's parts, as in `r12-pp3 p7`. Dashes and spaces both separate parts, in your text and in a label. If any label has them in your order, the text points at those labels alone, so `a 1 2` points at A-1-2 and not at A-2-1. Otherwise any order will do, as in `p7 r12 pp3`.
3. It has at least one number, and the label has its fragments in order, as in `12 3 7`. Each typed number must be a whole number of the label at the place where it matches. Letters and a number that are typed together match only with no other number in between. So `r2` points at R2, R02 and Rack 2, but not at R12 or R12-PP2, and `pp3` doesn't point at PP1-P3.

If any port that it points at can be offered, one of those is on the top row. If none can, the screen says why, naming the first in the plan file's order, and Enter on the top row refuses. You can still take a port from a lower row.

## Taking a jumper out, and putting it back
To take a jumper out, type either of its ends, so that your text points at just that port, and press Ctrl-X. The jumper leaves the plan, the later ones move up, and its ports are free.

Ctrl-R puts back the jumper that you last took out or undid in this session. It gets the number that it had, or goes last if the plan is too short for that. Press Ctrl-R again for the one before that, even if you've added jumpers or written the order since. Both keys leave your text and your first end alone.

Ctrl-R passes over any jumper that has an end in your plan, and puts back the latest that hasn't. Those that it passes over are remembered in their order, and can go back once their ports are free. If it passes over them all, it says what's in the way of the latest. It's also refused if the jumper that would go back has your first end. In that case, drop the first end with Esc and try again.

## From one day to the next
The whole command line is `tmp/main PLAN ORDER [OTHER ...] [--reopen]`. The examples here use the order.txt that you wrote above.

### Adding to an order

    tmp/main examples/room.json order.txt --reopen

With `--reopen`, your plan starts with ORDER's jumpers, and they're like any that you accepted. Each is worked out afresh from today's plan file. It's dropped if an end has left the room, is lit or is reserved, or if the pair would now be refused. Otherwise it gets today's route, and the shortest stock jumper that reaches today. The file stays as it is until you write.

If any jumper is dropped, or has a new length, tray path or route, the screen first lists those. Up, Down, Page Up and Page Down scroll the list, Esc goes on to picking, and Ctrl-Q quits. Enter does nothing there.

### Planning around other orders

    tmp/main examples/room.json tuesday.txt order.txt

Each OTHER is a work order that hasn't been patched yet. Both ends of its jumpers are reserved, so they aren't offered, and typing one tells you which order has it. Here, `r12 pp3 17` gives "R12-PP3-P17 is reserved by order.txt."

ORDER itself is skipped among the OTHERs, so a pattern can name all the orders in a folder:

    tmp/main examples/room.json order.txt *.txt --reopen

The console won't start if a reopened ORDER or an OTHER is missing, can't be read or isn't a whole work order, as when it's cut short, has a note added or has a port twice.

## The plan file
The plan file is JSON. This one describes a room with two panels, and examples/room.json is a larger one.

```json
{
  "slack_mm": 300,
  "stock_mm": [2000, 3000, 5000],
  "trays": [{"from": "R11", "to": "R12", "length_mm": 600}],
  "panels": [
    {"name": "R11-PP1", "tray_point": "R11", "drop_mm": 400, "ports": ["P1", "P2"], "lit": ["P1"]},
    {"name": "R12-PP3", "tray_point": "R12", "drop_mm": 650, "ports": ["P17"], "lit": []}
  ]
}
```

Every field is required, and lengths are whole millimetres. A port's label is its panel's name, a dash and its own name. A tray joins two named points, in both directions. A panel's fiber meets the trays at its `tray_point`, after `drop_mm`.

The tray path is both drops and the shortest route along the trays. A jumper has to cover that, and `slack_mm` at each end. So R11-PP1-P2 to R12-PP3-P17 needs 400 + 600 + 650 + 2 × 300 = 2,250 mm, and gets a jumper of 3,000 mm.

Spell each tray point in one way, on trays and panels alike. If two spellings would count as the same label, the console names both and won't start. That covers `East` and `east`, and the ü of Süd as one character and as two.

## Limits
### Two orders can still send people to the same port
- Orders that you don't name reserve nothing.
- The OTHERs are read once, at the start, so a jumper that someone adds to one later isn't seen.
- Sessions that are open at once don't see each other's ports.

### Loose text can choose a port that you didn't mean
- The console gives no warning for a near match. Text that points at a taken port and a free one gives the free one. In examples/room.json, `r12 p1` gives R12-PP1-P5 with no warning, though R12-PP1-P1 is lit.
- If the text points at no port, Enter still takes the top row, so `7 pp3 r12` gives R12-PP3-P17.
- Parts that are out of order can point at two ports, as `2 1 a` does at A-1-2 and A-2-1.
- In the third test a rack's letter isn't kept whole, so `a pp1 p7` points at RACK-B-PP1-P7 too, and `r12 pp3 7` at R12A-PP3-P7.
- Only 0 to 9 are digits, so a number in full-width or Arabic digits isn't kept whole either.

### Files and the terminal
- A tray point that's misspelled in more than its case or encoding can't be told from a real point. With `Sud` for `Süd` on one tray, the trays don't join there, so a pair may get a longer route or be refused, with no warning about the name.
- A note at the end of a jumper's row in a work order can't be told from a tray point's name, so it's read as part of the route.
- A write is refused if someone else has made or changed ORDER's file since you opened or last wrote it. Sessions take turns, but if another program, such as an editor, saves over the order in the instant between that check and the write, its change is lost.
- If ORDER's file has been removed, a write makes it again. But if ORDER is a link whose file has been removed, the write is refused, with the message that someone else has made or changed the file.
- If the terminal itself closes, as when a remote connection drops, the changes that you haven't written are lost.
- On a terminal that's too small for the first end's label, the label is cut, and keeps its end.

## What's proved
`stet prove` proves the following for any plan file that's accepted, any work orders that are read, and any choosing, accepting, undoing, taking out and putting back.

- **The room is the plan file's.** It has the file's trays, stock, slack and ports, and no others. Each port has its own panel's drop and tray point, and is lit just when that panel says so. No two ports share a label, and the session never changes the room.
- **No tray point has two spellings** that would count as the same label.
- **No port is offered that is lit, reserved, in the plan or the first end.** Every other port that the search finds is offered.
- **A port is reserved just when one of the other orders has its label,** and is then in no jumper of the plan. If several orders have it, it's reserved by the first.
- **If the text points at a port that can be offered, the top row is one that it points at.** If it points only at ports that can't be offered, the warning is about the first of them in the plan file.
- **A jumper's route is real, and none is shorter.** It follows the file's trays from one end's tray point to the other's, and its length is their sum.
- **Every proposed or planned jumper is the shortest in stock that covers** that route, both drops and the slack at both ends. A pair is refused just when no stock length would reach along any route.
- **Every jumper joins two different ports** of the room, neither of them lit, and no port is in two jumpers.
- **Choosing takes the selected port.** It's refused just when the list is empty, when no stock jumper joins the pair, or when you're on the top row and your text points only at ports that can't be offered.
- **Accepting adds the proposed jumper** to the end of the plan. Undo removes the last one and no other, and frees its ports.
- **Taking out removes a jumper just when the text points at exactly one port, and that's one of its ends.** Its ports are then free.
- **Putting back restores the latest jumper that was taken out or undone, isn't back yet and has no end in the plan.** It has the same ends, length and route as before, and the same number, or goes last if the plan is too short. Putting back is refused just when there's no such jumper, or one of its ends is the first end. Those that are passed over are remembered in their order. A session starts with nothing to put back, and forgets no jumper that has left the plan.
- **Taking out and putting back leave the rest alone:** the other jumpers, their order, your text and your first end. A refusal leaves the plan as it was. Nothing but accepting, undoing, taking out and putting back changes the plan.
- **A reopened plan starts with just the order's jumpers that can be kept,** in order, with their From and To. The list of changes has just those that are dropped or have a new length, tray path or route, each with its number. A dropped jumper really has an end that's gone, lit or reserved, or ends that can't be joined, whichever the list says.
- **A reopened plan starts as not written just when** its work order would differ from the order that was read.
- **The work order's rows are the plan's jumpers,** one each and in order, with their own labels, lengths and routes. Its stock list has each length that's used once, with the number of jumpers of that length.
- **A write saves the current plan's order,** and the session counts it as written just when the save has succeeded. After a write or a reopening, a plan with any other jumpers counts as not written. In a new order that hasn't been written yet, that's only tested. Nothing else in the program changes a file.

**Which port a label or your text means is only tested.** The proofs about the top row, taking out, reserved ports and reopening all assume that the right port was found.

These proofs rely on the claims of Stet's libraries, including its JSON reader and its graph search. They're about calls that return, so they don't rule out a panic or a hang. They don't cover the command line, the screen and its keys, the layout of the work order or the disk.

## What's checked at run time
Each write first reads the work order's file, and is refused unless that's missing or holds the order that this session reopened, or one that it has written or tried to write. It's proved that no write skips this check. A missing file is made only if its name is still free.

Each work order that's read is laid out again, and is refused unless that gives exactly the same text and no port is in it twice. It's proved that no text is accepted without passing both checks.

## What's only tested
`stet test --thorough --scripts` runs the tests. They try the following on chosen and generated cases, and none of it is proved.

- **Reading the plan file.** A valid file is accepted, and a malformed one is refused. Clashing labels, stray lit ports and clashing spellings of tray points are tried on generated files.
- **Finding ports.** A port is found by its whole label in any case, whether that's typed or read from a work order. Labels are matched, ranked and highlighted by their fragments.
- **Which ports a text points at, and the words of the warning.** Jumbled texts and labels are compared with a plain model, and so are generated sessions that aim at ports in many spellings. Other generated rooms have halls, racks, panels and ports whose numbers overlap, or labels that have the same parts.
- **The screen and its keys.** The row that's drawn as selected is the port that Enter takes, and the jumper that's shown is the one accepted and written. Generated sessions in generated rooms are compared with a plain model after every step, and then replayed with all their keys sent at once. Quitting is tried on fixed sessions, the help at 80 by 24, and the first end's label with generated labels on terminals of many sizes.
- **Ctrl-X and Ctrl-R on the screen.** They say what they did, and do nothing while a proposal, the question about quitting or the list of changes is open.
- **The list after reopening.** Its words and values are compared with a plain model, in generated rooms that have changed. All of a long list can be read at 80 by 24, and it stays up until Esc.
- **The work order's layout.** Its heading and tables are read back in generated rooms. Every order can be read back, even with generated names that have runs of spaces, wide or invisible letters, or text that looks like a length.
- **Saving the work order.** This is tried with a failing disk, a power cut, two sessions at once, and another program that makes the file first.
- **Starting and stopping.** The console opens the files that the command line names, skips ORDER among the OTHERs, and refuses a work order that couldn't be read or written. It gives the right exit code, and prints a plan that wasn't written.
- **A large room.** The built program is run on a terminal, in a room of 96,000 ports, with an order of 36,000 jumpers.
