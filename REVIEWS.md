# Reviews

## 2027-01-07, at 3a898ba
One bug found. Everything below was seen in the built program, on a terminal.

### Bug: a typed rack number isn't kept whole if the label has that number elsewhere
Enter then takes a port in another rack with no warning, and Ctrl-X takes out the wrong jumper. It happens with labels like DC1-HALL2-R12-PP3-P17, which is the owner's own example in an earlier ticket.

**Input.** Start a new order with this plan file, type `r2 pp3 p7` and press Enter.

```json
{"slack_mm": 300, "stock_mm": [2000, 5000], "trays": [], "panels": [
  {"name": "DC1-HALL2-R2-PP3", "tray_point": "T", "drop_mm": 400, "ports": ["P7", "P8"], "lit": ["P7"]},
  {"name": "DC1-HALL2-R12-PP3", "tray_point": "T", "drop_mm": 400, "ports": ["P7", "P8"], "lit": []}
]}
```

**The right answer** is "Refused: DC1-HALL2-R2-PP3-P7 is already lit." README.md's third test asks for the "fragments in order with each typed number whole", and says that P17 doesn't have the number 7. So R12 isn't `r2`, the text points only at the lit port, and rule 7 of NOTES.md applies. The program does refuse if the hall is HALL3.

**What it did.** It gave no warning, and chose DC1-HALL2-R12-PP3-P7. After a second end was chosen, Ctrl-S wrote that port in the work order.

Other inputs that show it:

| Room | Keys | Right answer | What it did |
|-|-|-|-|
| The same, but R2's panel has only P1. The plan joins R12's P7 and P8 | `r2 pp3 p7`, Ctrl-X | "Type one end of a jumper in the plan." | Took out R12's jumper |
| The same as the file above, with nothing lit. The plan joins R2's P7 and P8 | `r2 pp3 p7`, Ctrl-X | Take that jumper out | "Type one end of a jumper in the plan." |
| Panels DC1-HALL2-R01-PP3 and DC1-HALL2-R10-PP3, with P7 free in both | `r1 pp3 p7` | R01's port on the top row, by rule 8 | Put R10's on the top row |
| R1-PP2, with all its ports lit, and R10-PP1 with a free P2 | `r1 pp2`, Enter | Refuse, as R1-PP2-P1 is lit | Chose R10-PP1-P2 |
| examples/room.json, with R21-PP2-P1 in a jumper | `r2 pp1`, Ctrl-X | Refuse, as there's no such panel | Took out that jumper |

The ticket that set this test adds "as in today's ranking", which could be read as allowing these answers. But it was written to stop just this, a port in another rack being taken without a word.

### For the owner to decide
These follow the rules as written, but could hurt a technician. The worst is first.

1. **Should parts typed in the label's own order mean only that label?** With A-1-2 lit and A-2-1 free, `a 1 2` and Enter takes A-2-1 with no warning. With 1-2-3 in the plan and 2-1-3 in the room, Ctrl-X refuses `1 2 3`. A room that's labelled by bare numbers is full of such pairs. Only the whole label, with its dashes, is safe, though README.md said that typing all of the parts was.
2. **Should Ctrl-R pass over a jumper whose port has been reused?** This is the open question in NOTES.md, and moving one end of a jumper is enough to meet it. In the ticket's mon.txt, take out jumpers 1 and 2, and add R13-PP1-P2 to R13-PP1-P9. Ctrl-R then can't reach jumper 1 for the rest of the session, even after Ctrl-Z, though both of its ports are free.
3. **Should there be a warning when the top row is only a near match?** `7 pp3 r12` takes R12-PP3-P17, as README.md says. So can all of a label's parts, if one has a space: with Rack 12-PP3-P7 lit, `p7 rack 12 pp3` takes Rack 12-PP3-P17. With SÜD-P1 lit, `süd 1` takes SUD-P1.
4. **Should two sessions that are open at once see each other's ports?** Two that each wrote a new order both took R13-PP1-P3, and neither was told. README.md gives this limit.

The owner has already settled three more, which behave as described. Unwritten jumpers are lost if the terminal closes. Quitting doesn't notice that the written order was deleted. A note at the end of a row, even "DONE, do not patch", is listed as an old route, and the next write drops it.

### Tried, with nothing wrong
- 150 random sessions of choosing, accepting, undoing, taking out, putting back and writing, in rooms with tied routes and stock lengths that only just reach. Each order's ends, order, lengths and tray paths matched a separate model.
- Ctrl-X, Ctrl-R and Ctrl-Z behind both dialogs, with the focus on the plan, in a scrolled plan and with pasted text. Emptying a plan, writing it and putting it all back gave the first file again.
- An order cut short at every byte, doubled, or with CR LF. One that's reached through a link, is replaced or removed while open, or loses its folder. Two sessions that write one order at once. Ctrl-C and four signals, which all print the unwritten plan.
- 122 orders with odd names (wide letters, combining marks, emoji, runs of spaces), which all reopened unchanged. Terminals down to 1 by 1.
- A room of 97,200 ports and 3,960 trays. An order of 1,000 jumpers reopens in 0.2 s, and one of 48,000 in 6.5 s. Pasting 10,000 characters into the search there holds the screen for 9 s.

Not tried: a read-only order or folder, since the review ran with rights to write anywhere, and an editor's save in the instant before a write.

## 2027-01-07, second review, at ae40cb2
Two small bugs found, both in the built program, on a terminal. The first review's bug is still there, and is worse than either. Below, room.json is examples/room.json, and mon.txt is the three-jumper order in the ticket about taking jumpers out.

### Bug 1: an Enter from before the list of dropped jumpers appears dismisses it
The next write then removes a jumper from the order, and the technician never saw that it was dropped.

**Input.** In room.json, mark R23-PP1-P6 as lit. In bash, type `tmp/main room.json mon.txt --reopen`, and end it with two Enters that arrive together, as a double press does over a slow connection. Then press Ctrl-S.

**The right answer** is that the list stays up, with jumper 2 dropped because R23-PP1-P6 is lit. Rule 10 of NOTES.md says that each jumper is in my plan, "or I'm shown why it isn't". The ticket does say that Enter goes on to picking, but this one was pressed before there was a list to read.

**What it did.** It drew the list for about 1 ms, in three tries of three, and went on to picking. The only sign was "Plan: 2 jumpers, not written", and no key brings the list back. Ctrl-S replaced mon.txt with an order that lacks R13-PP1-P2 to R23-PP1-P6. With the two Enters 100 ms apart, the list showed for 100 ms. An Enter that's pressed while a large order is still loading is ignored, as it should be.

### Bug 2: a removed order isn't made again if it was reopened through a link
**Input.** Run `ln -s mon.txt today.txt`, and then `tmp/main room.json today.txt --reopen`. Add R13-PP1-P3 to MDF-PP1-P4. From another terminal, remove mon.txt. Press Ctrl-S.

**The right answer** is to write the order, with 4 jumpers. The ticket says "Ctrl-S makes a removed order again", and so does NOTES.md. It does that when mon.txt is named directly, and it writes through the link while mon.txt is there.

**What it did.** It said "Not written: someone else has made or changed the work order's file.", though there was no such file. So did another Ctrl-S, and "write and quit". Nothing is lost unseen: the plan is printed on quitting, and a write succeeds once the link is removed too.

### For the owner to decide
These can be read as following the rules, but could hurt a technician. The worst is first.

1. **Should a rack's letter be kept whole, as its number is?** With RACK-A-PP1-P7 lit, `a pp1 p7` and Enter takes RACK-B-PP1-P7 with no warning, since RACK has an A. With R12-PP3-P7 lit, `r12 pp3 7` takes R12A-PP3-P7.
2. **Should a panel's whole name and a port's whole name mean just that port?** With R12-PP3-P7 lit, `r12-pp3 p7` takes R12A-PP3-P7 with no warning. In room.json, `p7 r12-pp3` takes R12-PP3-P17, though `p7 r12 pp3` is refused.
3. **Are digits other than 0 to 9 numbers?** With full-width digits in the labels and R1-PP1-P７ lit, `r1 pp1 ７` takes R1-PP1-P１７ with no warning. Arabic digits do the same. If they are numbers, this breaks rule 7.
4. **Should two tray points that look the same be one point, or be refused?** With the ü of Süd as one character on one tray and as two on the next, the trays don't join. A pair that needed a 3,000 mm jumper got one of 10,000 mm, by another route. In a port's label, those two spellings are the same.

### Tried, with nothing wrong
- The mouse: clicks and the wheel on the list, and a click behind a proposal. Several Escs at once. Stopping the program and resizing the terminal with a proposal open. Long labels and routes in a proposal at 80 by 24, and which letters are highlighted.
- Labels pasted with tabs, CR LF or a no-break space at the end. Cyrillic, Greek, Turkish, Polish and Korean names, ports such as Gi1/0/1, and zero-padded numbers.
- Every character below U+1FC00 that a name may have, in five positions, through a test that isn't committed. All 639,241 orders were read back unchanged.
- A write that hits a limit on file size, which says so and leaves the old order. Twelve kills during or just after a write, which each left an order that reopens. An unwritten plan of 5,000 jumpers, which is printed just as it would be written.
- A plan file with a byte-order mark, and a plan file or an OTHER from a pipe. File names of 255 bytes, with an escape in them, or that aren't UTF-8. A hard link to ORDER among the OTHERs, which is skipped, and a copy of it, which drops every jumper and lists them.
- The time for each key, in a room of 96,000 ports with routes of 100 trays. It's about 15 ms with 500 jumpers, 80 ms with 5,000 and 0.6 s with 36,000. With 3,000 OTHERs it starts in 0.3 s.

Still not tried: a read-only order or folder, for the same reason as before, a disk that's really full, and an editor's save in the instant before a write.
