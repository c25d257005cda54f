# Notes

## Open questions
None.

## Rules that must always hold
1. I'm never offered a port that is lit, that is in my plan already, or that I've just chosen as the first end.
2. A jumper is never too short: it covers the tray path and the slack at both ends.
3. I'm given the shortest stock jumper that reaches, and a pair is refused only if none does.
4. No port is in two jumpers of my plan.
5. Undo takes back my last jumper and no other, and its ports are free again.
6. The work order has exactly the jumpers that I accepted, and writing it never destroys a file that this session didn't write.
7. If what I type points only at ports that I can't have, I'm told why, and Enter on the top row takes no port. README.md says which ports text points at.
8. If it points at a port that I can have, the top row is a port that it points at.

## Other rules
- The ports that the text points at are listed first. Next come those that have the typed fragments in order, led by those that have each typed number whole, so `pp1 2` finds PP1-P2 or PP01-P02 before PP12. With nothing typed, ports are in the plan file's order.
- A label that's wider than the list wraps onto more rows, and is never cut short there.
- A long first end's label wraps across the whole terminal, but always leaves the list a row for one port. If that leaves it no row, the list's title has as much of its end as fits.
- A whole label, or all of its parts, is compared as two labels are: accents count, and ß is the same as SS. A free port that's spelled out that way is listed even if matching letter by letter would miss it.
- Labels that only look alike are different ports, as with a Latin P and a Cyrillic one, or a space and a no-break space.
- The tray path is both drops and the shortest route, even between two ports of one panel.
- Stock doesn't run out.
- The plan file is read once, at the start, and is never changed. A work order doesn't light its ports, so another session offers them until someone marks them as lit.
- A refused pair, or an undo, leaves the first end chosen.
- A plan file is refused if it has an unknown or repeated field, two labels that differ at most in case, a lit port that its panel doesn't have, or a name that is empty, is unprintable, has an invisible character such as a zero-width space or joiner, or has a space at either end.
- The names of tray points, and those in `lit`, have to match exactly, including their case. A panel's tray point needn't be on any tray, and then it reaches only the panels at that same point.
- A length in the plan file is at most 4,294,967,295 mm. The slack and a drop may be 0, but a tray or a stock length may not.
- The work order is written only when the technician asks, even if the terminal closes. Quitting doesn't check that it's still there.
- Each write replaces the session's earlier work order with the whole plan. It's refused if someone else has made or changed that file meanwhile.
- The exit code is 0 after a quit, 130 after Ctrl-C, 2 for a wrong command line, and 1 if the plan file, the work order's name or the terminal can't be used at the start.
