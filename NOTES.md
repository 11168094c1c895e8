# Notes

## Open questions about the spec
- **May a held-back machine's gate open as an extra gate?** That would give it air, so we chose no, unless the held machine can't do without it. Both then get air together, and the later one may be cleared a moment sooner. Any other machine that needs that gate waits for the hold to end, even an earlier one. If only such a gate could free the air, none is held. The alternative is to open it, and keep its machine from cutting though it has air.
- **Is an earlier machine that has no air in a later one's way?** If it's switched on and would be let in first, it keeps a hold from beginning. Its waiting dust doesn't, since no air is held for dust, and it could be there all day. Once a hold has begun, we chose that an earlier machine only ends it by running with air. Otherwise one that kept being switched off and on could keep the held machine waiting all day. The earlier one still goes first when there's room.
- **Is air held for a machine whose stuck gate or failed fan is due for another try?** We chose yes, or it could wait all day once the part was mended. So a large machine that's left switched on with a stuck gate holds the others back after each retry, until there's room to try it. Switching it off ends that.

## Rules that must always hold
1. A fan is never started against closed gates, and the last open gate is never closed on a turning fan. Nor is a turning fan left against closed gates while a gate could be opened.
2. New gates open before old ones close.
3. A machine is cleared to run only when every duct on its path meets its minimum flow.
4. After a machine stops, air keeps moving through its ducts for its whole clearing time.
5. A cleared machine never loses its air because another one starts or stops.
6. A stuck gate or a failed fan causes a new plan, and supervisors see who must wait, and why. The board never says that the fans have too little air when the keeper only gave up looking.
7. If the keeper dies or is cut off, no machine stays cleared.
8. Once air is held for a machine, no later machine gets new air ahead of it, and none loses air that it has and needs.

## Other rules that a user would notice
- An open gate draws its rated flow, as long as the running fans can supply every gate that may be open. If they can't, no duct is taken to have enough.
- An idle machine's gate may be opened as an extra gate. Only ducts that carry dust have to meet their minimums.
- For a slow duct, the keeper takes a gate that's stuck open, then the smallest gate that's enough, and failing that the largest. It then leaves out any that a later one has made needless. It undoes up to 256 choices to fit within the fans' capacity.
- Machines that have air keep it, and the rest go in the order that they were switched on. A small machine may pass a large one that doesn't fit yet, until air is held for that one.
- Machines are earlier or later by when they began to need air, with ties in the file's order. Air is held for one that has been switched on, without air, for `patience_seconds` on end, and that would be let in once the later ones had finished. So none is held while an earlier machine is in its way, or if the usable gates and fans can't serve it. The hold ends when it gets air or is switched off.
- During a hold, no later machine is newly given air, either to run or for its dust. Those that have air, or are already getting it, keep it. One that would fit as things are shows "air is being held for" and the earliest such machine.
- The extra gates that earlier machines would keep open are in the way too. Those are forecast, and in rare cases the forecast is wrong, so that a hold starts late or is dropped.
- "Too little air" means that no choice of gates fits beside those that are open. If the search gives up, the reason is "no choice of gates was found", unless the machine's flow, or a minimum on its path, is more than the fans have left for it.
- While an old gate closes to make room for a machine, those behind it in the queue wait too, and show its reason unless they have one of their own.
- It runs the fewest fans that will do, and chooses them by size in the same way. Another may run for a few seconds to carry a changeover, including one from a stuck gate to its stand-in.
- From rest, all the gates open before a fan starts. While air is in use, an added fan starts first, against the gates that are already open.
- If a failed fan leaves too little air for the open gates, every clearance is withdrawn until the new plan is in place.
- A machine that was switched on has its ducts cleared, even if it was never cleared to run. Clearing keeps the machine's place in the queue, and starts over if the air fails.
- A gate or fan that leaves its position by itself has failed at once. It's marked on the board until it's seen to do what it failed to do.
- A retry that's due waits until the gates and fans are still, so that it doesn't call off a stand-in. It waits at most three `gate_seconds`, two `fan_seconds` and 15 s.
- If a fan isn't stopped and no usable gate is open or opening, the largest usable extra gate opens at once, or failing that the largest usable machine's gate, and the first listed on a tie. If it sticks, the next one opens. It closes once every fan has stopped, or a machine's gates have taken over. A gate that's stuck fully open will do, and is ordered open so that it stays so.
- A machine whose gate is stuck open can still run, and a fan that won't stop can still be used.
- At the start, and after more than 3 s without a reading, the keeper clears the ducts of every machine whose gate isn't closed. A restart forgets the queue, the waiting times and the faults, and a gap forgets none of them.
- Clearances last 5 s from the reading that they're based on. A second keeper stands by until the first one's orders have expired, so a restart can take that long.
- If the controller reports a name that isn't in the plant file, or leaves one out, the keeper sends no orders, and the board says why.
- When calls fail, the last good board stays up until a call fails 5 s or more after it. After that it says that machines aren't cleared, or that they may be if orders from the last 5 s weren't confirmed.
- The board's file is rewritten at least every 5 s. If its time is much older, the keeper has died or can't save it.
- Keepers may share a board file. One that isn't in control leaves another's page alone until it's 10 s old.
