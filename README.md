# Car body sorting lanes

This server simulates the bank of one-way lanes that lies between a car factory's paint shop and its
assembly line. It's for engineers who test factory software, which talks to it over TCP.

Painted bodies wait in the lanes, and only the front body of a lane can leave. You announce bodies
with their options, and set spacing limits such as one sunroof in any three cars. The machine picks
a lane for each body that arrives, and a body each time that assembly asks for one. To reach a body
that's behind others, it *digs*: it moves the front body onto one slow return lane, which leads back
to the lanes. At the end of the return lane is a repair bay, from which a body rejoins the bank or
is scrapped.

## Running it
    stet build
    tmp/main --listen 127.0.0.1:9000 --data data

The bank and its records are saved in the `--data` folder, so use a new folder for a fresh start.
There's no sign-in, and anyone who can connect may send any command, so listen only where you trust
them all.

Connect with a tool such as `nc 127.0.0.1 9000`, and type what follows each `>`. This session begins
on a new folder, and makes a bank with one lane of four places.

    > LAYOUT 1 4 1 2
    OK
    > LIMIT sunroof 1/3
    OK
    > ARRIVE A options=sunroof
    OK lane=1
    > ARRIVE B options=sunroof due=3
    OK lane=1
    > ARRIVE C
    OK lane=1
    > DEPART
    OK cycle=1 sent=A
    > DEPART
    OK cycle=2 stall=blocked dug=B
    > LANES
    OK 2
    lane=1 bodies=C held=
    lane=return bodies=B held=
    > DEPART
    OK cycle=3 sent=C
    > DEPART
    OK cycle=4 stall=spacing
    > OVERDUE
    OK 1
    place=lane lane=1 position=1 body=B options=sunroof due=3 held=no
    > FORCE B ann the dealer is waiting
    OK cycle=5 sent=B broke=sunroof:1/3
    > ORDERS
    OK 1
    car=3 cycle=5 body=B options=sunroof due=3 broke=sunroof:1/3 by=ann reason=the dealer is waiting

B can't follow A, since both have a sunroof, so the machine digs B to let C out. One plain car isn't
enough space, so B leaves only when Ann orders it out, and her order is recorded.

## The protocol
A request is one line of UTF-8, of up to 1,024 bytes, with spaces or tabs between its words. All
connections share one bank. Time is counted in cycles, and only `DEPART`, `FORCE` and `TICK` move
it. Ids, options and names are case-sensitive, and have up to 32 ASCII letters, digits, `-`, `_` or
`.`. A reason is the rest of its line, and may have 200 bytes. A reason with a control character or
a direction mark, as pasted Hebrew or Arabic may have, gets `ERR syntax`.

### Commands
| Command | What it does |
|-|-|
| `ARRIVE id [options=a,b] [due=n] [held]` | Takes in a body with up to 16 options. It's due within n cycles, or else within twice as many as the bank has places. With `held`, it's on hold from the start. |
| `DEPART` | Runs one cycle in which assembly asks for a body. |
| `FORCE id name reason` | Runs one cycle in which this body is ordered out, whatever the limits say. |
| `TICK [n]` | Lets up to 1,000,000 cycles pass, in which only the return lane moves. |
| `HOLD id`, `RELEASE id` | Puts a body on quality hold, or takes it off. |
| `PULL id` | Puts a body in the bank on hold, and marks it for the repair bay. |
| `REJOIN id` | Moves a body from the bay into a lane, chosen as for an arrival. It keeps its options, its due cycle and any hold. |
| `SCRAP id name reason` | Takes a body in the bay, held or not, out for good. |
| `LIMIT option m/n` | Allows the option in at most m of any n cars, where 1 ≤ m ≤ n ≤ 100, in place of any limit that it had. There can be 64 limits. |
| `UNLIMIT option` | Lifts the option's limit. |
| `LAYOUT lanes depth return_places return_cycles [bay_places]` | Rebuilds the bank and the bay, if both are empty, and keeps the clock, the limits and the records. The layout starts as `12 10 4 8 8`, and all but `return_cycles` go up to 32. Left out, `bay_places` is 8. |
| `TRIP n` | Sets `return_cycles`, the return lane's trip time, to n from 1 to 1,000,000, whatever is in the bank or the bay. It stands until the next `TRIP` or `LAYOUT`. |

### Polls
| Poll | What it shows |
|-|-|
| `STATUS` | The cycle, the counts of bodies and the layout. `held` and `overdue` count the bay's bodies, but `waiting` doesn't. |
| `WHERE id` | A body's place: `lane`, `return`, `bay`, `assembly` or `scrap`. |
| `LANES` | Each lane's bodies, front first, and then the return lane's. |
| `BAY` | The bay's bodies, first in first. |
| `OVERDUE` | The bodies in the bank or the bay whose due cycle has passed, furthest overdue first. In a tie, the bay's come last. |
| `LIMITS` | The spacing limits. |
| `SENT [car]`, `ORDERS [car]` | The next 500 cars after that car number: all of them, or those sent on an order. |
| `CHANGES [number]` | The next 500 changes of limit after that number, oldest first. |
| `SCRAPS [number]` | The next 500 records of scrapping after that number, oldest first. |

`STATUS` and `WHERE` answer in one line. The other polls answer `OK n`, followed by n lines. In
`WHERE` and `OVERDUE`, a pulled body's line ends with `pulled=yes`, and the ordered body's with
`ordered=yes`. A record of scrapping reads like this:

    scrap=1 cycle=3 body=B options= due=6 by=ann reason=dented roof

A change of limit has the cycle, how many cars had been sent by then, and the option's limit before
and after. A `LIMIT` that repeats the option's limit answers `OK` and records nothing, but 2/6
differs from 1/3.

    change=2 cycle=1 cars=1 option=sunroof from=1/3 to=none

### Refusals
A refusal is `ERR word explanation`. It changes nothing, except perhaps for `ERR down`.

| Word | Why you get it |
|-|-|
| `syntax` | An argument is missing, malformed or out of range. |
| `duplicate` | `ARRIVE` names an id that has entered before, even if that body is gone. |
| `full` | The bank has no place for an `ARRIVE` or a `REJOIN`. |
| `missing` | No body with that id has entered. |
| `left` | A command names a body that has gone to assembly. |
| `scrapped` | A command names a body that has been scrapped. |
| `place` | `FORCE` or `PULL` names a body in the bay, or `REJOIN` or `SCRAP` names one in the bank. |
| `held` | `FORCE` names a body on hold. |
| `pending` | `FORCE` has to wait for another body's order, and there's no other cause to refuse it. |
| `unlimited` | `UNLIMIT` names an option that has no limit. |
| `many` | `LIMIT` would add a 65th limit. |
| `occupied` | `LAYOUT` finds a body in the bank or the bay. |
| `spent` | The data folder has taken its million bodies, or its million changes of limit. |

After each of these four, the server closes the connection. It also does so after an hour's silence.

| Word | Why you get it |
|-|-|
| `unknown` | The line's first word isn't a command or a poll. |
| `long` | The line has more than 1,024 bytes. |
| `busy` | The server has no room for the connection. |
| `down` | The server had trouble saving, so the command may or may not have been saved. |

After `ERR down` or a lost reply, poll before you repeat a `DEPART` or a `TICK`.

### Long scripts
If you send a long script, read the replies as you write. Once unread replies have filled the
network's buffers, the server waits 60 seconds for you to read, and then resets the connection with
no `ERR`. Part of the script has run by then, the rest never does, and replies are lost, so poll to
see how far it got. The buffers depend on both machines. On loopback they held about 400 KB of
replies, or 11,600 pairs of `ARRIVE` and `DEPART`. The server sees your reading only in steps of up
to about 360 KB, so reading less than that in a minute may not be enough.

## How the machine works
A body is *in the bank* if it's in a lane or on the return lane, and the bank has lanes × depth
places. A body *may go* if it isn't on hold, and either it would break no limit as the next car or
an order stands for it.

### Cycles
In a cycle, the trips that are due end first. Then at most one body is sent, and then at most one is
dug. The reply to `DEPART` or `FORCE` has `sent=id` or `stall=why`, and `dug=id` if a body was dug.
The stall is `empty` if the bank has no body, `held` if every body is on hold, and `spacing` if every
other body would break a limit. It's `blocked` if a body may go but isn't at a front yet, so ask
again.

### Orders
A `FORCE` sends its body if that's at a front. Otherwise it digs the front of the body's lane if it
can, and its order *stands*, even through a crash, until the body is sent or gets a `HOLD` or a
`PULL`. `RELEASE` doesn't bring the order back. Repeating the `FORCE` digs or sends again, and
replaces the name and reason.

The *ordered* body is never dug. While it's in a lane, `DEPART` sends that lane's front body ahead
of any other if that may go, and digs it if not. So `DEPART` alone gets the ordered body out. The
reply and the record are then as for `FORCE`, with the limits that the body breaks as it leaves.

One order stands at a time. A `FORCE` for another body that's already at the front of a lane sends
it, and leaves the order standing. Any other gets `ERR pending`. A steady run of orders for other
front bodies can keep the ordered body waiting, if they use up a limit that the body in front of it
needs.

### Digging
If the return lane has room, `DEPART` digs for the first of these that applies. A car that it has
just sent counts in deciding what may go, and a tie between lanes goes to the lowest.

1. It digs for **the ordered body**, if the front body of its lane may not go.
2. It digs for **a body that may go**. If nothing was sent, it picks the lane where such a body is
   nearest the front. If a body was sent, it digs only for a stuck one, and only if the return lane
   is empty, and it picks the lane whose stuck body is due first.
3. It digs for **a pulled body**, if the bay has more free places than there are pulled bodies on
   the return lane. It picks the lane with a pulled body nearest the front. The lane's front body
   has to be on hold, unless the cycle stalled for `spacing`.
4. It digs for **a body behind a hold**. Of the lanes whose front body is on hold, it picks the one
   where a body that isn't is nearest the front.

A body is *long overdue* if it's late by more than 2 × lanes × depth cycles, which is 240 at the
start. It's *stuck* if it's long overdue and may go, but the front body of its lane may not.

Digging doesn't promise that every body gets out. One that the limits never let go still needs
`FORCE`, and so does one that they stop each time it reaches a front, even while later bodies like
it leave. A stuck body can wait for as long as other digging keeps the return lane in use. While the
line runs, a pulled body can wait behind a front body that isn't on hold, but that the limits never
let go.

### Trips
A body's trip on the return lane ends `return_cycles` after the cycle in which it was dug. `WHERE`
and `OVERDUE` show that cycle as `back`, and a later `TRIP` doesn't change it. But no body passes
another, so one that's dug behind a slower trip gets the same `back` as the body ahead, if its own
would be earlier. After a shorter `TRIP`, the lane thus recovers only as its slow trips end.

### The repair bay
A body is *pulled* from its `PULL` until it's released or enters the bay. It enters, still on hold,
when its trip on the return lane ends. If the bay is full then, it joins a lane, still pulled.

The bay is outside the bank. Its bodies take none of the bank's places, and don't affect which body
is sent or why a cycle stalls. `HOLD` and `RELEASE` work there, and move nothing. A scrapped body
doesn't count as a car.

## What is proved
The compiler proves these rules for every input. Most are claims on `run` in src/commands.stet,
where they have the same headings.

**Every command**
- A command is refused only for cause, such as a full bank or a used id, and then changes nothing.
- Each change to the saved data is just the command that was read from a client's line.
- A line is read as an order, a scrapping or a release only if it begins with `FORCE`, `SCRAP` or
  `RELEASE` and that body's id.

**Bodies and cars**
- No body is lost, altered or in two places. Only `ARRIVE` adds one, and an id enters only once. A
  body that goes for good gets the next car's record or the next record of scrapping, and no record
  ever changes.
- In each move, a body leaves a lane only by its front and joins one only at its back, so none
  passes another. That includes the return lane. Neither a lane nor the bay holds more bodies than
  it has places.
- If a body that may go is already at a front, `DEPART` sends a body. If that front body is long
  overdue, `DEPART` sends it or one that's due no later, unless the ordered body is in a lane whose
  front may go, or comes back in that cycle.
- `FORCE` sends its body if that's already at a front and not on hold.

**Holds**
- A body on hold is never sent, even on an order. Its hold lasts until a `RELEASE` of that body, or
  until it's scrapped.

**Limits**
- A body that breaks a limit, counting the cars on record before it, is sent only on an order, and
  its record lists just the limits that it broke. An order lets off only its own car: of the others
  sent while a limit of m/n stands, at most m in any n cars in a row have the option.
- Only `LIMIT` and `UNLIMIT` change the limits, and just as they were asked to.
- The limits change only with a new record of that change, which has the next number, the cycle, the
  count of cars, and the option's limit before and after. Nothing else adds such a record, and none
  is ever altered or lost.

**Orders**
- Only `DEPART` and `FORCE` send a body, and at most one. The car's record has the order that the
  `FORCE` gave for that body. After a `DEPART`, it has the order that stood for that body, or none.
- An order stands only as a `FORCE` gave it, and each accepted `FORCE` sends its body or leaves its
  order standing. That ends just when the body is sent or put on hold.

**Digging**
- The ordered body is never dug. If the front body of its lane may go, `DEPART` sends that one. If
  not, it digs it, unless the return lane is full or the car just sent lets it go.
- An accepted `FORCE` digs the front of the lane in which its body is behind others, unless the
  return lane is full.
- After a `DEPART`, the return lane is never empty while a body is stuck, nor while the bay has room
  and a pulled body is in a lane whose front is on hold. If nothing was sent, that goes for a pulled
  body in any lane. The digging may be for some other body, so this doesn't say that either one ever
  moves.
- The body that `DEPART` reports as dug is never one that may go.

**Trips**
- A trip on the return lane ends `return_cycles` after its body was dug, or together with the trip
  ahead if that ends later. That cycle is fixed at the dig, and the trip never ends early or late.
- A body that comes back from the return lane always finds a place.
- `TRIP` changes nothing but the trip time.

**The bay and scrapping**
- Only `PULL` makes a body pulled, and it stays so until it's released or enters the bay. Only a
  pulled body enters the bay. It enters on hold, and stays until a `REJOIN` or a `SCRAP` names it.
- A body is scrapped only from the bay, by a `SCRAP` that names it. Its record has the next number,
  the cycle, and the name and reason that were given. It never comes back, and never becomes a car.

**The clock and the layout**
- Only `DEPART`, `FORCE` and `TICK` move the clock, and only `LAYOUT` and `TRIP` change the layout,
  each just as it was asked to.

The proofs are about what a command does to the saved data once it has been read, and not about the
text of replies and polls. They take the store's word for how its tables work, and that it gives
back what was saved. Some rely on the data folder having been written only by this program. They
don't rule out a panic, which would close that connection and save nothing.

The server also checks some of these rules on every command, and saves nothing if a check fails:
- The counts of bodies add up, and no record has changed.
- No held body was sent, and a recount from the records finds no limit broken without an order.
- An order that's recorded or standing is this command's or the one that stood before, and a
  standing order ended only by its body's departure or hold.
- A change is recorded just if the limits changed.
- A body that entered the bay was pulled, and one that was scrapped was in the bay.

## What is only tested
`stet test --scripts` tries these on chosen and random cases, and nothing proves them.
- A valid line is accepted, and its hold, options, numbers and reason are read as they were written.
- Replies and polls say the right things, such as why a cycle stalled, which bodies are overdue,
  which cycle `back` shows, and which word a refusal has.
- The kinds of digging come in the order given above, and the right lane is dug for a stuck or a
  pulled body. Digging for a stuck one waits for an empty return lane, and digging for a pulled one
  waits for a place to spare in the bay.
- A pulled body does enter the bay if there's room when its trip ends, and a body rejoins the lane
  that an arrival would get.
- The bank never jams: if any body may go, asking again gets one out, by digging if need be. That's
  tried on layouts up to the largest and the slowest, while bodies keep arriving, and on small ones
  while the trip time changes or `DEPART` and `FORCE` take turns. It doesn't mean that each body
  gets out.
- `DEPART` alone gets an ordered body out. Only the single steps above are proved.
- Confirmed commands survive a shutdown, a crash or a power failure, and holds, limits, a standing
  order and trips on the return lane govern the departures after it.
- Clients can act at once.
- The quotas of bodies and of changes are a million each, and a folder from an earlier build opens.
- The machine's choices are good enough to keep the line running. They're rules of thumb, so it may
  stall or let a body be late where a perfect plan wouldn't.

## How often it stalls
The table shows how often the default bank stalled on the demanding mix of five options in
src/planner.tests, with one body in fifty held for 60 cycles. Each row is 30 shifts of 10,000 cycles,
in which the bank was topped up before each cycle. These are samples, and not bounds. A much smaller
bank stalls far more often.

| Bodies in its 120 places | Best shift | Average | Worst shift |
|-|-|-|-|
| 60, half full | 0.1% | 0.3% | 1.4% |
| 101, about five sixths full | 0.4% | 1.1% | 2.5% |
| 110 | 0.6% | 2.4% | 4.9% |
| 120, full | 2.3% | 4.9% | 10.0% |
