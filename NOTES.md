# Notes

## Open questions about the spec
- **How are the machines, gates and fans reached?** The spec doesn't say. The keeper polls one controller over HTTP, by the small protocol in README.md. Real hardware needs a gateway that speaks it.
- **How is the flow in a duct known?** The spec names no flow sensors, so it's worked out. An open gate draws its rated flow, as long as the running fans can supply every gate that may be open. If they can't, no duct is taken to have enough. A blocked duct or a full filter isn't noticed.
- **May a running machine be stopped to make room for another?** We chose no. New gates have to open before old ones close, so for a moment the fans have to supply both. If they can't, the newcomer waits, even where it would fit once an extra gate had closed.
- **Who goes first when air is short?** Machines that have air keep it, and the rest go in the order that they were switched on. A small machine may pass a large one that doesn't fit yet, so on a busy day a large one can wait long.

## Rules that must always hold
1. A fan is never started against closed gates, and the last open gate is never closed on a turning fan.
2. New gates open before old ones close.
3. A machine is cleared to run only when every duct on its path meets its minimum flow.
4. After a machine stops, air keeps moving through its ducts for its whole clearing time.
5. A cleared machine never loses its air because another one starts or stops.
6. A stuck gate or a failed fan causes a new plan, and supervisors see who must wait, and why.
7. If the keeper dies or is cut off, no machine stays cleared.

## Other rules that a user would notice
- An idle machine's gate may be opened as an extra gate. Only ducts that carry dust have to meet their minimums.
- For a slow duct, the keeper takes a gate that's stuck open, then the smallest gate that's enough, and failing that the largest. It then leaves out any that a later one has made needless. It undoes up to 256 choices to fit within the fans' capacity, so in a large plant a machine may wait though some combination would have fitted, to run or to finish clearing that a fault cut short. The board then says that the fans have too little air.
- It runs the fewest fans that will do, and chooses them by size in the same way. Another may run for a few seconds to carry a changeover, including one from a stuck gate to its stand-in.
- From rest, all the gates open before a fan starts. While air is in use, an added fan starts first, against the gates that are already open.
- If a failed fan leaves too little air for the open gates, every clearance is withdrawn until the new plan is in place.
- A machine that was switched on has its ducts cleared, even if it was never cleared to run. Clearing keeps the machine's place in the queue, and starts over if the air fails.
- The keeper only knows what its polls show. If a machine starts and stops, or the air fails and comes back, between two readings (at most 3 s apart), clearing doesn't start over.
- A gate or fan that leaves its position by itself has failed at once. It's marked on the board until it's seen to do what it failed to do.
- A retry that's due waits until the gates and fans are still, so that it doesn't call off a stand-in. It waits at most three `gate_seconds`, two `fan_seconds` and 15 s.
- A machine whose gate is stuck open can still run, and a fan that won't stop can still be used.
- Failed fans are restarted without warning when they're retried, so lock one out before working on it.
- Nothing is saved. At the start, and after more than 3 s without a reading, the keeper clears the ducts of every machine whose gate isn't closed. A restart forgets the queue, the faults, and any clearing that was still waiting behind a closed gate.
- Clearances last 5 s from the reading that they're based on. A second keeper stands by until the first one's orders have expired, so a restart can take that long.
- If the controller reports a name that isn't in the plant file, or leaves one out, the keeper sends no orders, and the board says why.
- When calls fail, the last good board stays up until a call fails 5 s or more after it. After that it says that machines aren't cleared, or that they may be if orders from the last 5 s weren't confirmed.
- The board's file is rewritten at least every 5 s. If its time is much older, the keeper has died or can't save it.
- Keepers may share a board file. One that isn't in control leaves another's page alone until it's 10 s old.
