# Notes

## Open questions
- **What is the tray path between two ports?** SPEC.md doesn't say. Here it's the first panel's drop to its tray, the shortest way along the trays, and the second panel's drop. That holds for two ports of one panel too, so such a jumper may be longer than a technician would choose, but never shorter.
- **Does stock run out?** SPEC.md gives lengths and no quantities, so here it doesn't.
- **Does a work order light its ports?** Here it doesn't: the plan file is only read. Until someone marks those ports as lit in it, another session offers them again. And the file is read once, so a port that's marked as lit during a session is still offered in it.
- **Should a plan survive the terminal closing?** Here nothing is saved until the technician asks, so a dropped connection loses every jumper since the last write. The console could write the order then, but it would be one that nobody had approved.
- **Should Enter refuse when fragments spell out a port that isn't offered?** Here only a whole label does that. In examples/room.json R12-PP3-P7 is lit, so `r12-pp3-p7` is refused, but `r12 pp3 p7` selects R12-PP3-P17, and doesn't say that P7 is lit.
- **Should labels that only look alike be refused?** Here they're different ports, as with a Latin P and a Cyrillic one, or a space and a no-break space. So a lit port that's listed again in such a spelling is offered.

## Rules that must always hold
1. I'm never offered a port that is lit, that is in my plan already, or that I've just chosen as the first end.
2. A jumper is never too short: it covers the tray path and the slack at both ends.
3. I'm given the shortest stock jumper that reaches, and a pair is refused only if none does.
4. No port is in two jumpers of my plan.
5. Undo takes back my last jumper and no other, and its ports are free again.
6. The work order has exactly the jumpers that I accepted, and writing it never destroys a file that this session didn't write.

## Other rules
- A label that's typed in full is listed first. Next come those that have the typed fragments in order, led by those that have each typed number whole, so `pp1 2` finds PP1-P2 or PP01-P02 before PP12. With nothing typed, ports are in the plan file's order.
- A label that's wider than the list wraps onto more rows, and is never cut short there. The list's title may cut the first end's label short, but the proposal shows it whole.
- If the typed text is the whole label of a port that isn't offered, the screen says why, and Enter refuses instead of choosing the next best match. Another port can still be chosen, by changing the text or from a lower row.
- A refused pair, or an undo, leaves the first end chosen.
- A plan file is refused if it has an unknown or repeated field, two labels that differ at most in case, a lit port that its panel doesn't have, or a name that is empty, is unprintable, has an invisible character such as a zero-width space or joiner, or has a space at either end.
- The names of tray points, and those in `lit`, have to match exactly, including their case. A panel's tray point needn't be on any tray, and then it reaches only the panels at that same point.
- A length in the plan file is at most 4,294,967,295 mm. The slack and a drop may be 0, but a tray or a stock length may not.
- Each write replaces the session's earlier work order with the whole plan. It's refused if someone else has made or changed that file meanwhile.
- The exit code is 0 after a quit, 130 after Ctrl-C, 2 for a wrong command line, and 1 if the plan file, the work order's name or the terminal can't be used at the start.
