# Reviews

## 2027-01-08, after `TRIP` (94b5b34)
**No bug found.**

### For the owner to decide
README.md or NOTES.md allows each of these, so none counts as a bug. Each was seen on the built
server, and could hurt a user. The worst is first. A *round* is one `ARRIVE` and one `DEPART`. The
arrivals are n0, n1 and so on, and one that gets `ERR full` is offered again in the next round.

1. **A body can circle for ever while later ones like it leave, with no hold anywhere.** Send
   `LAYOUT 1 3 1 3`, `LIMIT x 1/2` and `ARRIVE A options=x`. Then run 5,000 rounds in which n0, n2,
   n4… have `options=x` and the others have none. n0 is due in cycle 6. It was dug 1,000 times and
   never sent, while 2,000 other cars with x were. Whenever it reaches the front, the last car had
   x. `OVERDUE` shows it, and `FORCE` gets it out. README.md doesn't promise that every body gets
   out, but this is neither of the two cases that it named. It showed on several small layouts, and
   not in one try of 10,000 rounds on the default one. Should a long overdue body be sure to leave?
2. **A stuck body can wait for ever while the line runs.** Send `LAYOUT 2 5 2 7`, `ARRIVE` A to I,
   and then `HOLD` A to H. After 5,000 rounds with no options, 713 cars had left. n0, due in cycle
   20, was still in lane 2 behind B, D, F and H, since other digging kept the return lane in use.
3. **A shorter `TRIP` doesn't help a body that's dug behind a slow trip.** Send
   `LAYOUT 1 4 2 1000000`, `ARRIVE A held`, `ARRIVE B`, `ARRIVE C`, `FORCE C ann now`, `TRIP 1` and
   `FORCE C ann now`. `WHERE B` has `back=1000001`, where the ticket's words give 3. Only a long
   `TICK` gets B back, and that makes the waiting bodies overdue. SPEC.md's ban on passing supports
   the program. This is the open question in NOTES.md.
4. **A pulled body can wait with the bay and the return lane both empty.** Send `LAYOUT 1 4 1 2`,
   `LIMIT x 1/2`, `ARRIVE A options=x`, `DEPART`, `ARRIVE B options=x`, `ARRIVE C` and `PULL C`. The
   next 1,000 `DEPART`s all gave `stall=spacing` and dug nothing, and C stayed behind B.
5. **Anyone who can connect** can lift a hold, or force or scrap a body under any name.

### What was tried
- About 770 random sessions of 700 commands on small layouts, with about 350 restarts, against a
  separate model of the rules. It took the choice among front bodies from the server, and the choice
  of a lane for an incoming body from the planner's code. Replies, refusals' words and polls agreed.
- 16 clients at once, through 25 kills and shutdowns: 60,000 bodies, with none lost or sent twice.
- Numbers at and past their limits, ids that look like keywords, reasons in other scripts, lines of
  1,024 and 1,025 bytes, half a line, blank lines before a pause, and HTTP.
- A second server on the folder, a link to it, the folder replaced or removed in use, a failing
  write, and damaged files. Each worked, was refused, or gave `ERR down`, except as noted below.
- A full 32 x 32 bank with the longest names and 64 limits, where `DEPART` took 15 ms. A million
  bodies up to `ERR spent`, after which a restart took 2 s.

### Also noticed
- If the server is killed and its journal is then cut in half, it opens with the older state (67 of
  101 bodies), and only its log hints at the loss. After a clean stop, it refuses such a folder.
- Writes grow with the bank, and not with the command. On that full bank, a `TICK` or a `DEPART`
  wrote about 0.7 MB. The folder stayed small.
- A reason with a direction mark, as in pasted Hebrew or Arabic, gets `ERR syntax`. README.md gives
  only the limit of 200 bytes.
- No claim or test says that the quota of bodies is a million.
