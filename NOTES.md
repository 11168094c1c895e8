# Notes
README.md explains the terms.

## Rules that must always hold
1. A fan is never started or kept running against closed gates, and the last open gate is never closed on a turning fan. Nor is a turning fan left against closed gates while a gate could be opened.
2. New gates open before old ones close.
3. A machine is cleared to run only when every duct on its path meets its minimum flow.
4. After a machine stops, air keeps moving through its ducts for its whole clearing time.
5. A machine that has air and needs it never loses it because another one starts or stops, or for the sake of a hold or a fan's motor.
6. A stuck gate or a failed fan causes a new plan, and supervisors see who must wait, and why. The board never says that the fans have too little air when the keeper only gave up looking.
7. If the keeper dies or is cut off, no machine stays cleared.
8. Once air is held for a machine, no later machine gets new air ahead of it.
9. A keeper never starts a fan twice within its gap, whatever the machines, the faults and the network do.
10. While every gate and fan does as it's told, no machine waits for a resting fan.
11. An idle, marked machine's gate is never opened for the sake of another machine.
12. While the work doesn't change and nothing fails, the fans settle, with or without `starts_per_hour`.
13. A busy floor never keeps putting off a needed fan's start, or the closing of an idle, marked gate that nothing needs.

## Other rules that a user would notice
- **The queue.** Machines are earlier or later by when they began to need air, with ties in the file's order, and those without air are let in in that order. Clearing keeps a machine's place, and starts over if the air fails.
- **When a hold begins.** None begins if the usable gates and fans can't serve the machine, if it needs the gate of a later, marked machine that has air, or while an earlier machine is in its way. One is in the way by its air and the extra gates that it would keep open, or by being switched on and due to be let in first, but not by its waiting dust. Those extra gates are forecast, so in rare cases a hold starts late or is dropped.
- **During a hold.** Later machines get no new air for their dust either, and one that would fit is told of the earliest machine that air is held for. An earlier machine only ends the hold by running with air, though it still goes first when there's room.
- **A held-back machine's gate** only opens as an extra gate if the held machine can't do without it, and the later one may then be cleared a moment sooner. Any other machine that needs that gate waits, even an earlier one, and if only such a gate could free the air, none is held. During a hold, no waiting machine's gate opens just to take over from a marked one.
- **Extra gates.** Only ducts that carry dust have to meet their minimums. For a slow one, the keeper takes a gate that's stuck open, then the smallest that's enough, and failing that the largest, and leaves out any that a later one has made needless. It undoes up to 256 choices to fit the fans. A marked machine's gate may serve while that machine isn't idle, even if it's waiting.
- **An idle, marked machine's gate** closes as soon as the gates that are open or opening can do without it, the one that has waited longest first. Other new gates wait for that and open next, even ahead of a marked gate that falls idle at that very poll. A stand-in opens together with the other new gates, unless those would have to wait for a fan. Of several marked gates that machines with air depend on, only those that can't be done without stay open. If one is stuck open, it stays ordered closed, and counts against the fans and toward no duct's minimum.
- **The gate for a turning fan.** If no usable gate is open or opening, the largest usable gate with no machine opens at once, or failing that the largest machine's, and the first listed on a tie. One that's stuck fully open will do, and is ordered open. It closes once every fan has stopped, or a machine's gates have taken over. An idle, marked machine's gate comes last even if it's open, so another takes over, though never that of a waiting machine that could get air by the marked one. If there's no other, just the largest stays open.
- **The choice of fans.** Fans are chosen by size, as gates are. When the running ones won't do, or it's time to change down, the usual choice is started, less any fan that's made needless by those within their gaps and those of it that are running. So a small fan that stopped while a large one ran on is started again if the work goes on. Another may be started to carry a changeover of gates, even from a stuck one. Time spent on that, or with no machine to serve, counts toward `change_down_seconds`.
- **While fans start.** Until the first machine has air, no fan is changed for later ones, and their gates only replace its extra gates if the fans chosen for them all couldn't supply those. While air is in use, an added fan starts first, against the gates that are open. Until it's at speed, the machines that the others can supply are let in one at each poll, in their order, up to the first that they can't.
- **Retrying a fan.** While sound fans will do, the retry waits for the stand-in's gap and for `change_down_seconds`, so a mended fan keeps its fault while machines only run briefly. If a machine needs the fan, it's tried as soon as the sound ones are supplying their gates, and the machine is let in once theirs have air and old gates have closed. A try goes on until the fan fails or is at speed, unless no machine is to have air and its gap has passed.
- **Faults.** A part that leaves its position by itself has failed at once, and a fault shows until the part does what it failed to do. If a failed fan leaves too little air for the open gates, nobody is cleared until the new plan is in place. A machine whose gate is stuck open can still run, and a fan that won't stop can still be used.
- **Reasons to wait.** "Too little air" means that no choice of gates fits beside those that are open. If the search gives up, the reason is "no choice of gates was found", unless the machine's flow, or a minimum on its path, is more than the fans have left. A resting fan is blamed for the machines that would be let in, in their order, if every sound fan were free, unless a hold keeps them back anyway. It shows `stopping` while it coasts. Machines that wait behind another for closing gates show its reason unless they have their own, but never blame a resting fan that they can do without.
- **Breaks and restarts.** A break in the readings doesn't make the keeper forget the queue, the waiting times, the faults or the fans' starts. A restarted keeper stands by like a backup, so a restart can take 5 s. After a change of keepers, every part has its whole `gate_seconds` or `fan_seconds` again, from the first reading in control, and keeps any fault meanwhile.
- **A bad link.** If the controller's names aren't the plant file's, the keeper sends no orders, and the board says why. When calls fail, the last good board stays up until one fails 5 s or more after it. It then says that machines aren't cleared, or that they may be if orders from the last 5 s weren't confirmed.
- **The board's file** is rewritten at least every 5 s, so if its time is much older, the keeper has died or can't save it. Keepers may share one, and one that isn't in control leaves another's page alone until it's 10 s old.
