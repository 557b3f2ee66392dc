# Notes

## Open questions
SPEC.md is silent on these. Each has the answer that the program gives today.

- **What is time?** A count of line cycles that only clients advance, so the same commands always
  give the same replies. Nothing moves while nobody asks.
- **Does a cycle with no car count as a space?** No. A limit speaks of cars, so waiting never makes
  room for a sunroof. Only other cars do.
- **Does a new limit count the cars that left before it was set?** Yes, since they're on the line.
- **Who may give an order, lift a hold or change a limit?** Anyone who can connect. An order carries
  the name that its sender gives, which isn't verified.
- **Does the record outlive the process?** Yes, and so does the bank. A new data folder starts anew.

## Rules that must always hold
1. Every body that entered is in exactly one place, or has left. None is lost, and none leaves twice.
2. No body passes another within a lane, and that includes the return lane.
3. A body on quality hold never goes to assembly, even on an order.
4. A spacing limit is broken only on an explicit order, and that order is recorded for good.
5. The bank never jams. If some body in it may go to assembly, asking again gets one out.
6. What the machine has confirmed is still true after a crash, and a refused command changes nothing.
