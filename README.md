# Jumper Picker Console

A full-screen picker for patching fiber. Type fragments of a port's label to choose each end of a jumper, and it names the shortest stock jumper that reaches along the trays. Ports that are lit or already planned aren't offered.

    stet build
    tmp/main examples/room.json order.txt

Type `r12 pp3 17` and Enter, and then `r23 p5` and Enter. It proposes a 7,000 mm jumper for a tray path of 5,250 mm. Enter accepts that, Ctrl-S writes order.txt, and Ctrl-Q quits.

| Key | What it does |
|-|-|
| Letters and digits | Narrow the list. Case doesn't matter, and spaces separate fragments, which may be in any order |
| Up, Down, Page Up, Page Down | Move through the list |
| Enter | Chooses the selected port, or accepts the proposed jumper |
| Esc | Drops the proposal, or else the typed text, or else the first end |
| Ctrl-Z | Undoes the last jumper |
| Ctrl-S | Writes the work order |
| Tab | Moves to the plan, to scroll it, and back |
| Ctrl-Q | Quits, and asks first if there are changes to write |

The work order's file mustn't exist yet. If the session ends with changes that aren't written, the order is printed on the terminal instead.

## The plan file
```json
{
  "slack_mm": 300,
  "stock_mm": [2000, 3000, 5000],
  "trays": [{"from": "R11", "to": "R12", "length_mm": 600}],
  "panels": [
    {"name": "R11-PP1", "tray_point": "R11", "drop_mm": 400, "ports": ["P1", "P2"], "lit": ["P1"]},
    {"name": "R12-PP3", "tray_point": "R12", "drop_mm": 650, "ports": ["P17"], "lit": []}
  ]
}
```
Every field is required, and lengths are whole millimetres. A port's label is its panel's name, a dash and its own name. A tray joins two named points, in both directions. A panel's fiber meets the trays at its `tray_point`, after `drop_mm`.

The tray path is both drops and the shortest route along the trays. A jumper has to cover that, and `slack_mm` at each end. So R11-PP1-P2 to R12-PP3-P17 needs 400 + 600 + 650 + 2 × 300 = 2,250 mm, and gets a jumper of 3,000.

## What's proved
For any room that has been loaded, and any choosing, accepting and undoing:
- No port is offered that is lit, in the plan or the first end. Every other port that the search finds is offered.
- Every proposed or planned jumper is the shortest in stock that covers the route that was found, both drops and the slack at both ends. A pair is refused just when no route was found or no stock length reaches.
- Every jumper joins two different ports of the room, neither of them lit, and no port is in two jumpers.
- Accepting adds the proposed jumper to the end of the plan. Undo removes the last one and no other, and frees its ports.

## What's only tested
- Finding the shortest route, which is compared with a search of every route on generated trays.
- Reading the plan file, including which ports are lit.
- Matching, ranking and highlighting labels.
- The screen and its keys.
- The work order's text, and writing it: with a failing disk, a power cut and two sessions at once. That the file holds nothing but this session's own order is checked at each write.
- The built program, on a terminal, in a room of 96,000 ports.
