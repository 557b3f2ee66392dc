# Car body sorting lanes

A simulated bank of one-way lanes between a paint shop and an assembly line, for testing factory
software over TCP. You announce bodies and set spacing limits. The machine picks a lane for each
arrival and a body for each departure, and digs out blocked bodies by one slow return lane. At
its end is a repair bay, from which a body rejoins the bank or is scrapped.

    stet build
    tmp/main --listen 127.0.0.1:9000 --data data

The bank and its records are saved in the `--data` folder, so use a new folder for a fresh start.
There's no sign-in, so listen only where you trust everyone who can connect.

## A session
Connect with a tool such as `nc 127.0.0.1 9000`, and type the lines marked `>`.

    > LAYOUT 1 4 1 2
    OK
    > LIMIT sunroof 1/3
    OK
    > ARRIVE A options=sunroof
    OK lane=1
    > ARRIVE B options=sunroof due=3
    OK lane=1
    > ARRIVE C
    OK lane=1
    > DEPART
    OK cycle=1 sent=A
    > DEPART
    OK cycle=2 stall=blocked dug=B
    > LANES
    OK 2
    lane=1 bodies=C held=
    lane=return bodies=B held=
    > DEPART
    OK cycle=3 sent=C
    > DEPART
    OK cycle=4 stall=spacing
    > OVERDUE
    OK 1
    place=lane lane=1 position=1 body=B options=sunroof due=3 held=no
    > FORCE B ann the dealer is waiting
    OK cycle=5 sent=B broke=sunroof:1/3
    > ORDERS
    OK 1
    car=3 cycle=5 body=B options=sunroof due=3 broke=sunroof:1/3 by=ann reason=the dealer is waiting

## The protocol
A request is one line of UTF-8, of up to 1,024 bytes. All connections share one bank. Time is
counted in cycles, and only `DEPART`, `FORCE` and `TICK` move it. Ids, options and names are
case-sensitive, and have up to 32 ASCII letters, digits, `-`, `_` or `.`.

| Command | What it does |
|-|-|
| `ARRIVE id [options=a,b] [due=n] [held]` | Takes in a body with up to 16 options, which is due within n cycles. With `held`, it's on hold from the start. |
| `DEPART` | Runs one cycle in which assembly asks for a body. |
| `FORCE id name reason` | Runs one cycle in which this body is ordered out, whatever the limits say. If it isn't at a front, the machine digs for it, and the order stands. The reason may have 200 bytes. |
| `TICK [n]` | Lets up to 1,000,000 cycles pass, in which only the return lane moves. |
| `HOLD id`, `RELEASE id` | Puts a body on quality hold, or takes it off. |
| `PULL id` | Puts a body in the bank on hold, and marks it for the repair bay. |
| `REJOIN id` | Moves a body from the bay into a lane, chosen as for an arrival. It keeps its options, its due cycle and any hold. |
| `SCRAP id name reason` | Takes a body in the bay, held or not, out for good. Name and reason are as for `FORCE`. |
| `LIMIT option m/n`, `UNLIMIT option` | Allows the option in at most m of any n cars, where 1 ≤ m ≤ n ≤ 100, or lifts that. There can be 64 limits. |
| `LAYOUT lanes depth return_places return_cycles [bay_places]` | Rebuilds the bank and the bay, if both are empty. It starts as `12 10 4 8 8`, and all but `return_cycles` go up to 32. Left out, `bay_places` is 8. |
| `TRIP n` | Sets `return_cycles`, the return lane's trip time, to n from 1 to 1,000,000, whatever is in the bank or the bay. It stands until the next `TRIP` or `LAYOUT`. |

A cycle's reply has `sent=id` or `stall=why`, and `dug=id` if a body went onto the return lane. A
stall is `empty`, `held` (every body is on hold), `spacing` (every other body would break a limit)
or `blocked` (a body may go but isn't at a front yet, so ask again).

An order *stands* from a `FORCE` that doesn't send its body, even through a crash, until that body
is sent or gets a `HOLD` or a `PULL`. `RELEASE` doesn't bring it back. The *ordered* body may go
whatever the limits say, and is never dug. While it's in a lane, `DEPART` sends that lane's front
body if that may go, ahead of any other. If the lane's front body may not go after that, counting
the car just sent, digging it comes before all other digging. So `DEPART` alone gets the body
out. Its reply and its record are then as for `FORCE`, with the limits that it breaks as it leaves.
Repeating the `FORCE` digs or sends again, and replaces the name and reason.

One order stands at a time. A `FORCE` for another body that's already at the front of a lane sends
it, and leaves the order standing. Any other gets `ERR pending`, unless there's another cause to
refuse it. A steady run of such orders can keep the ordered body waiting, if they use up a limit that
the body in front of it needs.

A body's trip on the return lane ends `return_cycles` after the cycle in which it was dug. `WHERE`
and `OVERDUE` show that cycle as `back`, and a later `TRIP` doesn't change it. But no body passes
another, so one that's dug behind a slower trip gets the same `back` as the body ahead, if its own
would be earlier. After a shorter `TRIP`, the lane thus recovers only as its slow trips end.

A body is *long overdue* if it's late by more than 2 × lanes × depth cycles, which is 240 at the
start. It's *stuck* if it's long overdue and may go as the next car, but the front body of its lane
may not, for a hold or a limit. When `DEPART` has sent a body and the return lane is empty, the
machine digs the front of the lane whose stuck body is due first, or the lowest such lane in a tie.
The car just sent counts in deciding what may go. This doesn't promise that every body gets out. One
that the limits never let go still needs `FORCE`, and so does one that they stop each time it
reaches a front, even while later bodies like it leave. A stuck one can wait for as long as other
digging keeps the return lane in use.

A body is *pulled* from its `PULL` until it's released or enters the bay. It enters, still on hold,
when a trip on the return lane ends. If the bay is full then, it joins a lane, still pulled.
`DEPART` digs for pulled bodies while the bay has more free places than there are pulled bodies on
the return lane. Of the lanes whose front body is on hold, it digs the one with a pulled body
nearest the front, or the lowest in a tie. In a cycle that stalls for `spacing`, it picks in that way
from all the lanes. That comes after digging for a body that may go, and before moving a hold out of
the way. So while the line runs, a pulled body can wait behind a front body that isn't on hold, but
that the limits never let go.

The bay is outside the bank. Its bodies take none of the bank's places, and don't affect which body
is sent or why a cycle stalls. `HOLD` and `RELEASE` work there, and move nothing. `FORCE` or `PULL`
for a body in the bay gets `ERR place`, as does `REJOIN` or `SCRAP` for one in the bank. A scrapped
body isn't a car. A command that names it gets `ERR scrapped`, or `ERR duplicate` if it's `ARRIVE`.

| Poll | What it shows |
|-|-|
| `STATUS` | The cycle, the counts of bodies and the layout. `held` and `overdue` count the bay's bodies, but `waiting` doesn't. |
| `WHERE id` | A body's place: `lane`, `return`, `bay`, `assembly` or `scrap`. |
| `LANES` | Each lane's bodies, front first, and then the return lane's. |
| `BAY` | The bay's bodies, first in first. |
| `OVERDUE` | The bodies in the bank or the bay whose due cycle has passed, furthest overdue first. In a tie, the bay's come last. |
| `LIMITS` | The spacing limits. |
| `SENT [car]`, `ORDERS [car]` | The next 500 cars after that car number: all of them, or those sent on an order. |
| `CHANGES [number]` | The next 500 changes of limit after that number, oldest first. |
| `SCRAPS [number]` | The next 500 records of scrapping after that number, oldest first. |

`STATUS` and `WHERE` answer in one line. The other polls answer `OK n`, followed by n lines. In
`WHERE` and `OVERDUE`, a pulled body's line ends with `pulled=yes`, and the ordered body's with
`ordered=yes`. A record of scrapping reads:

    scrap=1 cycle=3 body=B options= due=6 by=ann reason=dented roof

Each `LIMIT` or `UNLIMIT` that changes the limits is recorded for good, with the cycle, how many cars
had been sent by then, and the option's limit before and after:

    change=2 cycle=1 cars=1 option=sunroof from=1/3 to=none

A `LIMIT` that repeats the standing limit answers `OK` and records nothing. 2/6 differs from 1/3.

A refusal is `ERR word explanation`, and changes nothing. src/rejection.stet lists the words. The
server closes the connection after an hour's silence, and after `ERR unknown`, `ERR long`, `ERR busy`
or `ERR down`. After `ERR down` or a lost reply, the command may have been saved, so poll before you
repeat a `DEPART` or a `TICK`. One data folder takes a million bodies and a million changes of
limit, and says `ERR spent` to one more of either.

**Read the replies as you write,** if you send a long script. Once unread replies have filled the
network's buffers, the server waits 60 seconds for you to read, and then resets the connection with
no `ERR`. Part of the script has run by then, the rest never does, and replies are lost, so poll to
see how far it got. The buffers depend on both machines. On loopback they held about 400 KB of
replies, or 11,600 pairs of `ARRIVE` and `DEPART`. The server sees your reading only in steps of up
to about 360 KB, so reading less than that in a minute may not be enough.

## How sure it is
**Proved of every command.** Most of these claims are on `run` in src/commands.stet. A body *may go*
if it isn't on hold, and either its order stands or it would break no limit as the next car.
- No body is lost, altered or in two places. Only `ARRIVE` adds one, and an id enters only once. A
  body that goes for good gets the next car's record or the next record of scrapping, and no record
  ever changes.
- A body on hold is never sent, even on an order. Its hold lasts until a `RELEASE` of that body, or
  until it's scrapped.
- Only `PULL` makes a body pulled, and it stays so until it's released or enters the bay. Only a
  pulled body enters the bay. It enters on hold, and stays until a `REJOIN` or a `SCRAP` names it.
- A body is scrapped only from the bay, by a `SCRAP` that names it. Its record has the next number,
  the cycle, and the name and reason that were given. It never comes back, and never becomes a car.
- Only `DEPART` and `FORCE` send a body, and at most one. The car's record has the order that the
  `FORCE` gave for that body. After a `DEPART`, it has the order that stood for that body, or none.
- An order stands only as a `FORCE` gave it, and each accepted `FORCE` sends its body or leaves its
  order standing. That ends just when the body is sent or put on hold.
- The ordered body is never dug. If the front body of its lane may go, `DEPART` sends that one. If
  not, it digs it, unless the return lane is full or the car just sent lets it go. `FORCE` digs the
  front of the lane in which its body is behind others, unless the return lane is full.
- A body that breaks a limit, counting the cars on record before it, is sent only on an order, and
  its record lists just the limits that it broke. An order lets off only its own car: of the others
  sent while a limit of m/n stands, at most m in any n cars in a row have the option.
- Only `LIMIT` and `UNLIMIT` change the limits, only `LAYOUT` and `TRIP` the layout, and only
  `DEPART`, `FORCE` and `TICK` the clock, each just as it was asked to. `TRIP` changes nothing but
  the trip time.
- A trip on the return lane ends `return_cycles` after its body was dug, or together with the trip
  ahead if that ends later. That cycle is fixed at the dig, and the trip never ends early or late.
- The limits change only with a new record of that change, which has the next number, the cycle, the
  count of cars, and the option's limit before and after. Nothing else adds such a record, and none
  is ever altered or lost.
- A command is refused only for cause, such as a full bank or a used id, and then changes nothing.
- If a body that may go is already at a front, `DEPART` sends a body. If that front body is long
  overdue, `DEPART` sends it or one that's due no later, unless the ordered body is in a lane whose
  front may go, or comes back in that cycle.
- `FORCE` sends its body if that's already at a front and not on hold.
- A body that comes back from the return lane always finds a place.
- After a `DEPART`, the return lane is never empty while a body is stuck, nor while the bay has room
  and a pulled body is in a lane whose front is on hold. If nothing was sent, that goes for any
  lane. The digging may be for some other body, so this doesn't say that either one ever moves.
- The body that `DEPART` reports as dug is never one that may go.

**Proved of each move in the bank:** a body leaves a lane only by its front and joins one only at
its back, so none passes another. That includes the return lane. Neither a lane nor the bay holds
more bodies than it has places.

**Proved of the server:** each change to the saved data is just the command that was read from a
client's line. A line is read as an order, a scrapping or a release only if it begins with `FORCE`,
`SCRAP` or `RELEASE` and that body's id.

**Where the proofs stop.** They're about what a command does to the saved data once it has been
read, and not about the text of replies and polls. They take the store's word for how its tables
work, and that it gives back what was saved. Some rely on the data folder having been written only
by this program. They don't rule out a panic, which would close that connection and save nothing.

**Checked on every command,** which isn't saved if a check fails: the counts of bodies add up, no
record changes, no held body was sent, a recount from the records finds no limit broken without an
order, an order that's recorded or standing is this command's or the one that stood before, a standing
order ended only by its body's departure or hold, a change is recorded just if the limits changed, a
body that entered the bay was pulled, and one that was scrapped was in the bay.

**Only tested:**
- The rest of reading requests: that a valid line is accepted, and that its hold, options, numbers
  and reason are read as they were written.
- All that replies and polls say, such as why a cycle stalled, which bodies are overdue, and that
  `back` shows the cycle that was set for a trip.
- Which lane is dug for a stuck body, and that this waits for an empty return lane.
- Which lane is dug for a pulled body, the order of the kinds of digging, and that the machine digs
  for the bay only while it has a place to spare.
- That a pulled body does enter the bay if there's room when its trip ends, and which lane a body
  rejoins.
- Which word a refusal has, such as `place`, `pending` or `scrapped`.
- That the quota of changes is a million, and that a folder from an earlier build opens.
- That the bank never jams: if any body may go, asking again gets one out, by digging if need be.
  That's tried on layouts up to the largest and the slowest, while bodies keep arriving, and on
  small ones while the trip time changes or `DEPART` and `FORCE` take turns. It doesn't mean that
  each body gets out.
- That `DEPART` alone gets an ordered body out. Only the single steps above are proved.
- That confirmed commands survive a shutdown, a crash or a power failure, and that holds, limits,
  a standing order and trips on the return lane govern the departures after it.
- That clients can act at once.
- The quality of the machine's choices. They're rules of thumb, so it may stall or let a body be
  late where a perfect plan wouldn't.

**Measured:** how often the default bank stalls on the demanding mix of five options in
src/planner.tests, with one body in fifty held for 60 cycles. Each row is 30 shifts of 10,000 cycles,
in which the bank was topped up before each cycle. These are samples, and not bounds. A much smaller
bank stalls far more often.

| Bodies in its 120 places | Best shift | Average | Worst shift |
|-|-|-|-|
| 60, half full | 0.1% | 0.3% | 1.4% |
| 101, about five sixths full | 0.4% | 1.1% | 2.5% |
| 110 | 0.6% | 2.4% | 4.9% |
| 120, full | 2.3% | 4.9% | 10.0% |
