# Notes

## Rules that must always hold
1. A fan is never started or kept running against closed gates, and the last open gate is never closed on a turning fan. Nor is a turning fan left against closed gates while a gate could be opened.
2. New gates open before old ones close.
3. A machine is cleared to run only when every duct on its path meets its minimum flow.
4. After a machine stops, air keeps moving through its ducts for its whole clearing time.
5. A machine that has air and needs it never loses it because another one starts or stops, or for the sake of a hold or a fan's motor.
6. A stuck gate or a failed fan causes a new plan, and supervisors see who must wait, and why. The board never says that the fans have too little air when the keeper only gave up looking.
7. If the keeper dies or is cut off, no machine stays cleared.
8. Once air is held for a machine, no later machine gets new air ahead of it.
9. A keeper never starts a fan twice within its gap, whatever the machines, the faults and the network do.
10. While every gate and fan does as it's told, no machine waits for a resting fan.
11. An idle, marked machine's gate is never opened for the sake of another machine.
12. While the work doesn't change and nothing fails, the fans settle, with or without `starts_per_hour`.
13. A busy floor never keeps putting off a needed fan's start, or the closing of an idle, marked gate that nothing needs.

## Other rules that a user would notice
- An open gate draws its rated flow, as long as the running fans can supply every gate that may be open. If they can't, no duct is taken to have enough.
- An idle machine's gate may be opened as an extra gate, unless the machine is marked. A marked one's may while it's switched on or has dust to clear, even if it's waiting. Only ducts that carry dust have to meet their minimums.
- An idle, marked machine's gate that's stuck open stays ordered closed. It counts against the fans, and toward no duct's minimum.
- While such a gate is left open for machines that have air, another is only let in if its own ducts meet their minimums without it. Of several such gates, only those that can't be done without stay open. During a hold, no waiting machine's gate opens just to take over from one.
- An idle, marked machine's gate closes as soon as the gates that are open or opening can do without it, and other new gates wait until then. Those that waited open next, so a marked gate that falls idle at that very poll waits for them too. Of several marked gates, the one that has waited longest closes first.
- A marked gate's stand-in opens together with any other new gates, unless those would have to wait for a fan.
- For a slow duct, the keeper takes a gate that's stuck open, then the smallest gate that's enough, and failing that the largest. It then leaves out any that a later one has made needless. It undoes up to 256 choices to fit within the fans' capacity.
- Machines that have air keep it, and the rest go in the order that they were switched on. A small machine may pass a large one that doesn't fit yet, until air is held for that one.
- Machines are earlier or later by when they began to need air, with ties in the file's order. Air is held for one that has been switched on, without air, for `patience_seconds` on end, and that would be let in once the later ones had finished. So none is held while an earlier machine is in its way, or if the usable gates and fans can't serve it. The hold ends when it gets air or is switched off.
- During a hold, no later machine is newly given air, either to run or for its dust. Those that have air, or are already getting it, keep it. One that would fit as things are shows "air is being held for" and the earliest such machine.
- A held-back machine's gate doesn't open as an extra gate, unless the held machine can't do without it. Both then get air together, and the later one may be cleared a moment sooner. Any other machine that needs that gate waits for the hold to end, even an earlier one. If only such a gate could free the air, none is held.
- An earlier machine without air keeps a hold from beginning if it's switched on and would be let in first. Its waiting dust doesn't. Once a hold has begun, an earlier machine only ends it by running with air, though it still goes first when there's room.
- Air is held for a machine whose stuck gate or failed fan is due for another try, even from later machines that the sound fans could serve.
- A later, marked machine that has air will be idle once it has finished, so no air is held for a machine that needs its gate.
- The extra gates that earlier machines would keep open are in the way too. Those are forecast, and in rare cases the forecast is wrong, so that a hold starts late or is dropped.
- "Too little air" means that no choice of gates fits beside those that are open. If the search gives up, the reason is "no choice of gates was found", unless the machine's flow, or a minimum on its path, is more than the fans have left for it.
- While old gates close, and a machine would fit on the usable fans once they have, those behind it in the queue wait too, and show its reason unless they have one of their own. They don't blame a resting fan that they can do without.
- The usual choice of fans is the fewest that will do, chosen by size as gates are. Another may be started to carry a changeover, including one from a stuck gate to its stand-in.
- When the running fans won't do, or it's time to change down, the usual choice is started, less any fan that's made needless by those within their gaps and those of it that are running. With no machine to serve, the usual choice is no fan, so that time counts toward `change_down_seconds`. So does carrying a changeover: the delay counts from the end of clearing, and not from when the old gate has closed.
- While sound fans will do, a failed fan's retry waits for its stand-in's gap and for `change_down_seconds`. So a mended fan stays marked while the machines only run briefly.
- A small fan stops once its own gap has passed, if a large one that's running on makes it needless. If the work goes on, it's started again to change down.
- A gap is counted from the first reading that shows the fan ordered on, or from when the order expired if that's sooner. If another keeper has had control meanwhile, an order whose fate is unknown counts as a start.
- A resting fan is blamed for the machines that would be let in, in their order, if the unmarked fans were all free, unless a hold keeps them back anyway. While it coasts, it shows `stopping`.
- A machine that needs a fan marked `won't run` is let in for a try once those that the sound fans can serve have air, and old gates have closed. The fan is tried before that, as soon as the sound fans are supplying their gates. A try that has begun goes on until the fan fails or is at speed, unless no machine is to have air and its gap has passed.
- While nobody has air, the fans start once the first machine's gates are open, and any that were opening already. While air is in use, an added fan starts first, against the gates that are already open. Until it's at speed, the machines that the others can supply are let in one at each poll, in their order, up to the first that they can't.
- Until the first machine has air, later ones' gates only open if the fans that have been started can supply those too, and no fan is changed for them. Their gates only take the place of its extra gates if the fans that are chosen for them all couldn't supply those.
- If a failed fan leaves too little air for the open gates, every clearance is withdrawn until the new plan is in place.
- A machine that was switched on has its ducts cleared, even if it was never cleared to run. Clearing keeps the machine's place in the queue, and starts over if the air fails.
- A gate or fan that leaves its position by itself has failed at once. It's marked on the board until it's seen to do what it failed to do.
- After a change of keepers, every gate and fan has its whole `gate_seconds` or `fan_seconds` to follow its latest order, counted from the first reading in control. That includes one that this keeper had marked, which keeps its mark meanwhile.
- A retry that's due waits until the gates and fans are still, so that it doesn't call off a stand-in. It waits at most three `gate_seconds`, two `fan_seconds` and 15 s.
- If a fan isn't stopped and no usable gate is open or opening, the largest usable extra gate opens at once, or failing that the largest usable machine's gate, and the first listed on a tie. If it sticks, the next one opens. It closes once every fan has stopped, or a machine's gates have taken over. A gate that's stuck fully open will do, and is ordered open so that it stays so.
- For such a fan, an idle, marked machine's gate comes after all the others, even if it's open. So if it's the only one open while a fan runs on or coasts, another opens, and it then closes. That's never the gate of a waiting machine that could get air by the marked one. If there's no other, just one stays open, the largest.
- A machine whose gate is stuck open can still run, and a fan that won't stop can still be used.
- At the start, and after more than 3 s without a reading, the keeper clears the ducts of every machine whose gate isn't closed. A restart forgets the queue, the waiting times, the faults and the fans' starts, and a break in the readings forgets none of them.
- Clearances last 5 s from the reading that they're based on. A second keeper stands by until the first one's orders have expired, so a restart can take that long.
- If the controller reports a name that isn't in the plant file, or leaves one out, the keeper sends no orders, and the board says why.
- When calls fail, the last good board stays up until a call fails 5 s or more after it. After that it says that machines aren't cleared, or that they may be if orders from the last 5 s weren't confirmed.
- The board's file is rewritten at least every 5 s. If its time is much older, the keeper has died or can't save it.
- Keepers may share a board file. One that isn't in control leaves another's page alone until it's 10 s old.
