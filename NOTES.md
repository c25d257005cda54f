# Notes

## Open questions
None.

## Rules that must always hold
1. I'm never offered a port that is lit, reserved by another order, in my plan already or just chosen as the first end. However a jumper comes into my plan, neither of its ports is lit, reserved or in another jumper.
2. I'm given the shortest stock jumper that covers the tray path and the slack at both ends, and a pair is refused only if none does.
3. If what I type points at a port that I can have, the top row is a port that it points at. If it points only at ports that I can't have, I'm told why, and Enter on the top row takes no port.
4. Text never points at a port by taking a typed number from another number's digits, or by joining typed letters to a number further on. Text with all of a label's parts, in order, points at no label with other parts or another order.
5. Undoing, taking out or putting back a jumper changes no other jumper, and the others keep their order, on the screen and in the work order. Undo takes back my plan's last row.
6. A jumper that I undo or take out frees its ports, and is remembered until it's put back, even if Ctrl-R passes over it. It then has the From, To, length and route that it had.
7. The work order has exactly the jumpers of my plan, and can be read back, whatever its labels.
8. Writing never destroys a file, other than an order that this session wrote or reopened and that nobody has changed since.
9. Reopening loses nothing silently: each of the order's jumpers is in my plan, in order and right for today's room, or I'm shown why it isn't.

## Other rules
### Typing
- The ports that the text points at are listed first. Next come those that have the typed fragments in order, led by those that have each typed number whole somewhere, with any leading zeros or none. So `pp1 2` finds PP1-P2 or PP01-P02 before PP12. With nothing typed, ports are in the plan file's order.
- A whole label, or all of its parts, is compared as two labels are: accents count, and ß is the same as SS. A free port that's spelled out that way is listed even if matching letter by letter would miss it.
- Labels that only look alike are different ports, as with a Latin P and a Cyrillic one, or a space and a no-break space.
- In README.md's third test, letters that are typed between two numbers go with the second, so `r21p5` points at R21-PP2-P5. Those after the last go with it, so `p3a` doesn't point at PP3-P1A. What's on each side of a space or a dash isn't typed together.
- In that test, a leading zero that's typed has to be in the label's number: `p07` doesn't point at P7.

### The screen
- A label that's wider than the list wraps onto more rows, and is never cut short there.
- A long first end's label and the help both wrap across the terminal, but are cut short so that the list keeps a row for one port. If the label then has no row, the list's title has as much of its end as fits.
- A refused pair leaves the first end chosen, and an undo leaves both the first end and the text.
- Undoing, taking out or putting back a jumper returns the selection to the top row. If the key is refused, the selection stays where it is.
- When Ctrl-R is refused, the screen names the jumper's From if that's in the plan or is the first end, or else its To.

### The plan file
- It's read once, at the start, and is never changed. So stock doesn't run out, and a work order doesn't light its ports.
- It's refused if it has an unknown or repeated field, two labels that differ at most in case, or a lit port that its panel doesn't have in exactly that case. So is a name that is empty, is unprintable, has an invisible character such as a zero-width space or joiner, or has a space at either end.
- If several tray points are spelled in two ways, only one pair of spellings is named.
- A length is at most 4,294,967,295 mm. The slack and a drop may be 0, but a tray or a stock length may not.
- A panel's tray point needn't be on any tray, and then it reaches only the panels at that same point.
- The tray path has both drops even between two ports of one panel.

### Work orders
- A file is a whole work order only if it's exactly what the console would write for its rows and its slack, and no two of its labels differ at most in case. So one whose spacing or line endings were changed is refused.
- An order's labels are matched to the room's in any case. An OTHER's ports are reserved even if its jumpers would be dropped today.
- ORDER is skipped among the OTHERs even if it doesn't exist yet. A link to it is skipped too, but one that leads to no file is refused as missing.
- An order that could be read but not replaced, such as a read-only one, is refused at the start with `--reopen`. It can still be an OTHER.
- A dropped jumper is given one reason: what's wrong with its From, or else with its To, or else with the pair. A port that's both lit and reserved is called lit.
- A reopened plan counts as not written even if only the slack or a label's case differs from the file, though neither is listed.
- Leaving at the list of what has changed asks nothing and prints no order, since reopening gives the same plan again.
- Quitting doesn't check that a written order is still there.

### Exit codes
- The exit code is 0 after a quit, 130 after Ctrl-C, 2 for a wrong command line, and 1 if the plan file, ORDER, an OTHER or the terminal can't be used at the start.
