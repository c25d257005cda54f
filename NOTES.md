# Notes

## Open questions
None.

## Rules that must always hold
1. I'm never offered a port that is lit, that is in my plan already, or that I've just chosen as the first end.
2. A jumper is never too short: it covers the tray path and the slack at both ends.
3. I'm given the shortest stock jumper that reaches, and a pair is refused only if none does.
4. No port is in two jumpers of my plan.
5. Undo takes back my plan's last row and no other, and its ports are free again.
6. The work order has exactly the jumpers of my plan. Writing never destroys a file, other than an order that this session wrote or reopened and that nobody has changed since.
7. If what I type points only at ports that I can't have, I'm told why, and Enter on the top row takes no port. README.md says which ports text points at.
8. If it points at a port that I can have, the top row is a port that it points at.
9. A port that's reserved by another order is never offered, and is in no jumper of my plan.
10. Reopening loses nothing silently: each of the order's jumpers is in my plan, in order and right for today's room, or I'm shown why it isn't.
11. Every work order that the console writes can be read back, whatever its labels.
12. Taking out or putting back a jumper changes no other jumper, and the others keep their order, on the screen and in the work order.
13. A jumper that's put back has the From, To, length and route that it had.
14. Text never points at a port by taking a typed number from another number's digits, or by joining typed letters to a number further on.
15. Text with all of a label's parts, in order, points at no label with other parts or another order.
16. Ctrl-R forgets no jumper that it passes over, and never puts a port in two jumpers.

## Other rules
- The ports that the text points at are listed first. Next come those that have the typed fragments in order, led by those that have each typed number whole somewhere, so `pp1 2` finds PP1-P2 or PP01-P02 before PP12. With nothing typed, ports are in the plan file's order.
- In README.md's third test, letters that are typed between two numbers go with the second, so `r21p5` points at R21-PP2-P5. Those after the last go with it, so `p3a` doesn't point at PP3-P1A. What's on each side of a space or a dash isn't typed together.
- In that test a label's leading zeros needn't be typed, but typed ones have to be there: `p07` doesn't point at P7.
- A label that's wider than the list wraps onto more rows, and is never cut short there.
- A long first end's label wraps across the whole terminal, but always leaves the list a row for one port. If that leaves it no row, the list's title has as much of its end as fits.
- The help wraps. On a terminal that's too low for it, it's cut short so that the list keeps a row for one port.
- A whole label, or all of its parts, is compared as two labels are: accents count, and ß is the same as SS. A free port that's spelled out that way is listed even if matching letter by letter would miss it.
- Labels that only look alike are different ports, as with a Latin P and a Cyrillic one, or a space and a no-break space.
- The tray path is both drops and the shortest route, even between two ports of one panel.
- Stock doesn't run out.
- The plan file is read once, at the start, and is never changed. A work order doesn't light its ports, so a session that doesn't name that order offers them until someone marks them as lit.
- A refused pair, or an undo, leaves the first end chosen.
- When Ctrl-R is refused, the screen names the jumper's From if that's in the plan or is the first end, or else its To.
- A jumper that has both the first end and an end in the plan is passed over.
- Ctrl-R doesn't bring back a jumper that reopening dropped, or a proposal that was declined.
- Taking out or putting back a jumper returns the selection to the top row. If the key is refused, the selection stays where it is.
- A plan file is refused if it has an unknown or repeated field, two labels that differ at most in case, a lit port that its panel doesn't have, or a name that is empty, is unprintable, has an invisible character such as a zero-width space or joiner, or has a space at either end.
- The names in `lit` have to match exactly, including their case.
- If several tray points are spelled in two ways, only one pair of spellings is named.
- A panel's tray point needn't be on any tray, and then it reaches only the panels at that same point.
- A length in the plan file is at most 4,294,967,295 mm. The slack and a drop may be 0, but a tray or a stock length may not.
- The work order is written only when the technician asks, even if the terminal closes. Quitting doesn't check that it's still there.
- Each write replaces the order that the session reopened or last wrote with the whole plan, numbered from 1. It's refused if someone else has made or changed that file meanwhile. If the file has been removed, it's made again, unless ORDER is a link to it.
- A file is a whole work order only if it's exactly what the console would write for its rows and its slack, and no two of its labels differ at most in case. So one whose spacing or line endings were changed is refused.
- An OTHER's labels are matched in any case too. Its ports are reserved even if its jumpers would be dropped today.
- ORDER is skipped among the OTHERs even if it doesn't exist yet. A link to it is skipped too, but one that leads to no file is refused as missing.
- An order that could be read but not replaced, such as a read-only one, is refused at the start with `--reopen`. It can still be an OTHER.
- A dropped jumper is given one reason: what's wrong with its From, or else with its To, or else with the pair. A port that's both lit and reserved is called lit.
- A reopened plan counts as not written even if only the slack or a label's case differs from the file, though neither is listed.
- Leaving at the list of what has changed asks nothing and prints no order, since reopening gives the same plan again.
- The exit code is 0 after a quit, 130 after Ctrl-C, 2 for a wrong command line, and 1 if the plan file, ORDER, an OTHER or the terminal can't be used at the start.
