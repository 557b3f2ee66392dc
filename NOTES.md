# Notes

## Open questions
- Should orders for other bodies be able to keep the ordered body waiting? Say that before each
  `DEPART`, a `FORCE` for another front body uses up a limit that the body in front of the ordered
  one needs. That body then can't be sent, and it isn't dug either if the car that `DEPART` sends
  makes room for it. Cars keep leaving, and the ordered body moves again once those orders pause or
  its own is repeated. Ending the wait would mean digging a body that may go.

## Rules that must always hold
1. Every body that entered is in exactly one place: a lane, the return lane, the repair bay,
   assembly or scrap. None is lost, and none leaves twice.
2. No body passes another within a lane, and that includes the return lane.
3. A body on quality hold never goes to assembly, even on an order. Only `RELEASE` lifts a hold.
4. A spacing limit is broken only by a body that a `FORCE` named and that hasn't been on hold since.
   Its record has that order, for good.
5. The bank never jams, however `DEPART` and `FORCE` take turns. If some body in it may go to
   assembly, asking again gets one out, and `DEPART` alone is enough to get an ordered body out.
6. What the machine has confirmed is still true after a crash, and a refused command changes nothing.
7. The limits change only with a record of that change, and no such record is ever altered or lost.
8. After a `DEPART`, the return lane is never empty while a body is stuck. A body is stuck if it's
   long overdue and may go as the next car, but the front body of its lane may not.
9. A body is scrapped only from the bay, by a `SCRAP` that names it. It never comes back, and its
   record is never altered or lost.
10. Only a pulled body enters the bay, which never has more bodies than places.
11. `TRIP` changes nothing but the trip time.
12. A body's trip ends in the cycle that `back` shows for it, and that number never changes during
    the trip.
13. A quick trip waits behind a slow one. It ends in the same cycle as the trip ahead if it would
    otherwise pass it, and `back` says so from the start.
14. A standing order is never lost. It ends only when its body is sent or put on hold.

## Other rules
- Nothing moves while nobody asks, so the same commands always give the same replies.
- A cycle with no car isn't a space. A limit speaks of cars, so only other cars make room for a
  sunroof, and waiting never does.
- A new limit counts the cars that left before it was set.
- Anyone who can connect may give an order, scrap a body, lift a hold or change a limit. An order or
  a scrapping carries the name that its sender gives, which isn't verified.
- An option can't be barred outright, as in `0/3`. Its bodies have to be put on hold.
- The bank holds lanes × depth bodies. Those on the return lane count, so each has a place to come
  back to, and an arrival can be refused while a lane has a gap. Those in the bay don't count, and
  no place is kept for them, so arrivals can take the room that a `REJOIN` needs.
- In a cycle, bodies first come back from the return lane or enter the bay, then at most one is
  sent, and then at most one is dug. A returning body may join any lane.
- Trips that end in the same cycle end in the return lane's order, front first.
- `DEPART` digs first for the ordered body. Next it digs for a body that may go, which has to be a
  stuck one if a body was sent, then for a pulled body, and last to move a hold out of other bodies'
  way. It digs even in a cycle in which it sends the ordered body, as rule 8 needs.
- A body is already at a front only if it's there before the cycle. So while another's order stands,
  a `FORCE` for one that's about to come back into an empty lane gets `ERR pending`.
- A pulled body enters the bay however it came to be on the return lane, even if it was pulled
  there. No place in the bay is kept for it, so the trips that end first get the free ones.
- An id is never used again, even after its body has left or been scrapped.
- Without `due=`, a body is due in twice as many cycles as the bank has places. A body on hold can be
  overdue too. Being overdue never lets a body break a limit.
- While the bank is filling up with a demanding option, keeping the line running comes before due
  cycles, until a front body is long overdue.
- A body on hold stays in the bank until it's released or pulled.
- `HOLD`, `RELEASE` and `PULL` may be repeated. Once the body has left or been scrapped, they're
  refused. `HOLD` leaves a pulled body pulled.
- `REJOIN` for a body in the bank gets `ERR place`, even if the bank is full.
- A body that has rejoined isn't pulled, and may be pulled again. It has still entered only once.
- An option has one limit, and a new one replaces it. An order's record has the limits that it broke
  as they stood then.
- `ORDERS` lists only cars. A change of limit is in `CHANGES`, and a scrapping in `SCRAPS`.
- A command gets `ERR spent` for a change of limit only if there's no other cause to refuse it.
- A folder from before changes were recorded opens with its limits standing and no changes on
  record. A build from before then refuses a folder that has any.
- A folder from before the bay opens with an empty bay of 8 places.
- A folder from before orders stood opens with none standing. A build from before then refuses a
  folder in which one stands.
- A body without an option never breaks that option's limit, even if the line is already over it.
- An order is recorded when its body is sent, even if it broke no limit. One that a hold ended
  leaves no record.
- `LAYOUT` keeps the clock, the limits and the records.
- Blank lines are ignored, and a last line without its newline isn't run. A line that takes over
  30 seconds to arrive closes the connection, with no reply.
