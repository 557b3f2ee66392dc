# Reviews

## 2027-01-08, second review after `TRIP` (578b245)
**One bug found.**

### Bug 1: the bank jams while one client repeats `FORCE` and another repeats `DEPART`
**Input.** On a new folder, send `LAYOUT 1 2 1 1`, `LIMIT x 1/2`, `ARRIVE Z options=x`, `DEPART`,
`ARRIVE A` and `ARRIVE B options=x`. Then send `FORCE B ann now` and `DEPART` in turn, as a
supervisor and the assembly line would. One connection or two makes no difference.

**The right answer** is that A or B leaves within a few cycles. Nothing is on hold, A may go, and B
is ordered out. Rule 5 in NOTES.md says that the bank never jams, and that asking again gets a body
out. README.md says so too, and says to repeat an order until its body is sent. Neither makes an
exception for a second caller. NOTES.md says that a `FORCE` that only digs leaves no standing order,
which may excuse B's wait, but not a line that stops altogether.

**What the program did.** It sent nothing in 10,000 cycles. These two replies repeated, and each
tells its client to ask again:

    > FORCE B ann now
    OK cycle=2 stall=blocked dug=A
    > DEPART
    OK cycle=3 stall=blocked dug=B

It takes a steady rhythm, such as a scripted test has, and a body left once either client stopped.
These also sent nothing in 10,000 cycles:
- A longer trip. Send `LAYOUT 1 4 4 3`, `LIMIT x 1/2`, `ARRIVE Z options=x` and `DEPART`. Then
  `ARRIVE` A, B and C with `options=x`, and D without. Repeat `FORCE B ann now` and `DEPART`.
- The default bank, with a quick trip. Send `TRIP 1`, `ARRIVE Z options=x` and `DEPART`. Then
  `ARRIVE` n0 to n119, all but n46 with `options=x`, and send `LIMIT x 1/2`. Repeat `DEPART` and
  `FORCE n34 ann now`. With the default trip of 8, some 2,500 random tries found no jam.

### For the owner to decide
The five in the review below are still open. These are new, and the worst is first.

1. **A repeated order may never be carried out, even while the line runs.** Send `LAYOUT 2 3 2 3`,
   `LIMIT x 1/2` and `LIMIT y 1/2`. Fill the bank with bodies that have x and y in turn, starting
   with x, and send `DEPART` and `ARRIVE T options=x,y`. Repeat `FORCE T ann now` and `DEPART`,
   filling the bank in the same way before each. 500 orders didn't send T, while 333 other cars
   left. `DEPART` dug T 167 times. Should an order stand until its body is sent?
2. **A long script is cut off partway if its client doesn't read while it writes.** A client wrote
   100,000 pairs of `ARRIVE` and `DEPART` (4 MB) before reading. It hung for 60 s and was reset with
   no `ERR`, and 11,464 pairs had run. Half that script worked. So did 5,000 pairs followed by a
   pause of 75 s, as in a debugger, but 20,000 were cut off. This is the server library's time
   limit, which README.md doesn't list among the causes of a closed connection.
3. **A repaired body can stay in the bay for ever.** Send `ARRIVE A`, `PULL A`, `DEPART`, `TICK 8`
   and `RELEASE A`. If the paint shop fills the bank after each `DEPART`, `REJOIN A` gets `ERR full`,
   as it did 1,000 times, and `FORCE` gets `ERR place`. NOTES.md allows it.
4. **README.md's "up to 2%" of stalls is for a bank that's at most five sixths full,** which it
   doesn't say. On the mix in src/planner.tests, with no holds, five shifts of 10,000 cycles stalled
   in 1.8% to 2.9% of them with 115 bodies, and 1.0% to 5.7% with a full bank. At five sixths, with
   holds, the worst of 30 shifts was 2.2%.

### What was tried
- `FORCE` and `DEPART` taking turns in several rhythms, on about 8,500 banks.
- 120 folders that four earlier builds wrote in random sessions, after a kill or a clean stop. All
  opened with the same polls. The next 300 commands got the same replies as from the old build, for
  the last two builds. Going back, an old build either refused the folder or left it as it was.
- A million bodies with the longest names, options and reasons, each sent on an order, which the
  last review didn't finish. That took 15 minutes, 1 GB of memory and over 4 GB of disk at its peak.
  A restart after a kill took 5 s, and a page of `ORDERS` 3 ms.
- Batches with a bad or long line in the middle, half-closed connections, a batch that ran for a
  minute, and lines split across pauses. Every command that ran got its reply.
- 2,000 connections arriving and departing at once, and 100 that polled without reading.
- CRLF, a lone CR, tabs, a byte order mark, first lines that look like HTTP, the largest page
  numbers, and reasons with quotes, emoji or `by=`, which read the same after a restart.

## 2027-01-08, after `TRIP` (94b5b34)
**No bug found.**

### For the owner to decide
README.md or NOTES.md allows each of these, so none counts as a bug. Each was seen on the built
server, and could hurt a user. The worst is first. A *round* is one `ARRIVE` and one `DEPART`. The
arrivals are n0, n1 and so on, and one that gets `ERR full` is offered again in the next round.

1. **A body can circle for ever while later ones like it leave, with no hold anywhere.** Send
   `LAYOUT 1 3 1 3`, `LIMIT x 1/2` and `ARRIVE A options=x`. Then run 5,000 rounds in which n0, n2,
   n4… have `options=x` and the others have none. n0 is due in cycle 6. It was dug 1,000 times and
   never sent, while 2,000 other cars with x were. Whenever it reaches the front, the last car had
   x. `OVERDUE` shows it, and `FORCE` gets it out. README.md doesn't promise that every body gets
   out, but this is neither of the two cases that it named. It showed on several small layouts, and
   not in one try of 10,000 rounds on the default one. Should a long overdue body be sure to leave?
2. **A stuck body can wait for ever while the line runs.** Send `LAYOUT 2 5 2 7`, `ARRIVE` A to I,
   and then `HOLD` A to H. After 5,000 rounds with no options, 713 cars had left. n0, due in cycle
   20, was still in lane 2 behind B, D, F and H, since other digging kept the return lane in use.
3. **A shorter `TRIP` doesn't help a body that's dug behind a slow trip.** Send
   `LAYOUT 1 4 2 1000000`, `ARRIVE A held`, `ARRIVE B`, `ARRIVE C`, `FORCE C ann now`, `TRIP 1` and
   `FORCE C ann now`. `WHERE B` has `back=1000001`, where the ticket's words give 3. Only a long
   `TICK` gets B back, and that makes the waiting bodies overdue. SPEC.md's ban on passing supports
   the program. This is the open question in NOTES.md.
4. **A pulled body can wait with the bay and the return lane both empty.** Send `LAYOUT 1 4 1 2`,
   `LIMIT x 1/2`, `ARRIVE A options=x`, `DEPART`, `ARRIVE B options=x`, `ARRIVE C` and `PULL C`. The
   next 1,000 `DEPART`s all gave `stall=spacing` and dug nothing, and C stayed behind B.
5. **Anyone who can connect** can lift a hold, or force or scrap a body under any name.

### What was tried
- About 770 random sessions of 700 commands on small layouts, with about 350 restarts, against a
  separate model of the rules. It took the choice among front bodies from the server, and the choice
  of a lane for an incoming body from the planner's code. Replies, refusals' words and polls agreed.
- 16 clients at once, through 25 kills and shutdowns: 60,000 bodies, with none lost or sent twice.
- Numbers at and past their limits, ids that look like keywords, reasons in other scripts, lines of
  1,024 and 1,025 bytes, half a line, blank lines before a pause, and HTTP.
- A second server on the folder, a link to it, the folder replaced or removed in use, a failing
  write, and damaged files. Each worked, was refused, or gave `ERR down`, except as noted below.
- A full 32 x 32 bank with the longest names and 64 limits, where `DEPART` took 15 ms. A million
  bodies up to `ERR spent`, after which a restart took 2 s.

### Also noticed
- If the server is killed and its journal is then cut in half, it opens with the older state (67 of
  101 bodies), and only its log hints at the loss. After a clean stop, it refuses such a folder.
- Writes grow with the bank, and not with the command. On that full bank, a `TICK` or a `DEPART`
  wrote about 0.7 MB. The folder stayed small.
- A reason with a direction mark, as in pasted Hebrew or Arabic, gets `ERR syntax`. README.md gives
  only the limit of 200 bytes.
- No claim or test says that the quota of bodies is a million.
