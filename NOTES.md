# Notes

## Open questions
- **What is the tray path between two ports?** SPEC.md doesn't say. Here it's the first panel's drop to its tray, the shortest way along the trays, and the second panel's drop. That holds for two ports of one panel too, so such a jumper may be longer than a technician would choose, but never shorter.
- **Does stock run out?** SPEC.md gives lengths and no quantities, so here it doesn't.
- **Does a work order light its ports?** Here it doesn't: the plan file is only read. Until someone marks those ports as lit in it, another session offers them again.

## Rules that must always hold
1. I'm never offered a port that is lit, that is in my plan already, or that I've just chosen as the first end.
2. A jumper is never too short: it covers the tray path and the slack at both ends.
3. I'm given the shortest stock jumper that reaches, and a pair is refused only if none does.
4. No port is in two jumpers of my plan.
5. Undo takes back my last jumper and no other, and its ports are free again.
6. The work order has exactly the jumpers that I accepted, and writing it never destroys a file that this session didn't write.
