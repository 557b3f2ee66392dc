# Notes

## Rules that must always hold
1. Every body that entered is in exactly one place: a lane, the return lane, the repair bay,
   assembly or scrap. None is lost, and none leaves twice.
2. No body passes another within a lane, and that includes the return lane.
3. A body on quality hold never goes to assembly, even on an order. Only `RELEASE` lifts a hold.
4. A spacing limit is broken only by a body that a `FORCE` named and that hasn't been on hold since.
   Its record has that order, for good.
5. The limits change only with a record of that change, and no such record is ever altered or lost.
6. A standing order is never lost. It ends only when its body is sent or put on hold.
7. The bank never jams, however `DEPART` and `FORCE` take turns. If some body in it may go to
   assembly, asking again gets one out, and `DEPART` alone is enough to get an ordered body out.
8. After a `DEPART`, the return lane is never empty while a body is stuck. A body is stuck if it's
   long overdue and may go as the next car, but the front body of its lane may not.
9. A trip ends in the cycle that `back` shows for it from its start, which allows for waiting behind
   a slower trip. Nothing changes that cycle, and `TRIP` changes nothing but the time of later trips.
10. Only a pulled body enters the bay, which never has more bodies than places.
11. A body is scrapped only from the bay, by a `SCRAP` that names it. It never comes back, and its
    record is never altered or lost.
12. What the machine has confirmed is still true after a crash, and a refused command changes
    nothing.

## Other rules
These are the ones that neither SPEC.md nor README.md gives.

### Cycles and lanes
- The same commands always give the same replies.
- A body that comes back from the return lane may join any lane. A place is kept for it, so an
  arrival can be refused while a lane has a gap.
- A body on hold can be overdue too.
- While the bank is filling up with a demanding option, keeping the line running comes before due
  cycles, until a front body is long overdue.
- With bodies in both the bank and the bay, a refused `LAYOUT` speaks of the bank.

### Limits
- A limit counts cars, even those that left before it was set. A cycle with no car isn't a space, so
  only other cars make room for a sunroof, and waiting never does.
- A body without an option never breaks that option's limit, even if the line is already over it.
- `LIMITS` and `broke=` list the limits in the order in which they were set. One that's replaced
  keeps its place, and one that's lifted and set again comes last.
- A command gets `ERR spent` for a change of limit only if there's no other cause to refuse it.

### Orders
- A body is already at a front only if it's there before the cycle. So while another's order stands,
  a `FORCE` for one that's about to come back into an empty lane gets `ERR pending`.
- An order is recorded when its body is sent, even if it broke no limit. One that a hold ended
  leaves no record.
- The name on an order or a scrapping isn't verified, and each run of spaces in its reason shrinks to
  one.

### Holds and the bay
- `HOLD`, `RELEASE` and `PULL` may be repeated.
- A pulled body enters the bay however it came to be on the return lane, even if it was pulled
  there. No place in the bay is kept for it, so the trips that end first get the free ones. Of trips
  that end in the same cycle, the one in front ends first.
- No place in the bank is kept for a body in the bay, so arrivals can take the room that a `REJOIN`
  needs.
- `REJOIN` for a body in the bank gets `ERR place`, even if the bank is full.
- A body that has rejoined may be pulled again, and `STATUS` counts it as having entered once.

### Connections and folders
- Blank lines are ignored, and a last line without its newline isn't run. A line that takes over
  30 seconds to arrive closes the connection, with no reply.
- A folder from an earlier build opens. If that build lacked them, it has no changes of limit on
  record, an empty bay of 8 places, and no standing order. A build that lacks changes or standing
  orders refuses a folder that has one.
