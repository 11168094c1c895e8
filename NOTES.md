# Notes

## Open questions about the spec
- **How are the machines, gates and fans reached?** The spec doesn't say. The keeper polls one controller over HTTP, by the small protocol in README.md. Real hardware needs a gateway that speaks it.
- **How is the flow in a duct known?** The spec names no flow sensors, so it's worked out. An open gate draws its rated flow, as long as the running fans can supply every gate that may be open. If they can't, no duct is taken to have enough. A blocked duct or a full filter isn't noticed.
- **May a running machine be stopped to make room for another?** We chose no. New gates have to open before old ones close, so for a moment the fans have to supply both. If they can't, the newcomer waits, even where it would fit once an extra gate had closed.
- **Who goes first when air is short?** Machines that have air keep it, and the rest go in the order that they were switched on. A small machine may pass a large one that doesn't fit yet, so on a busy day a large one can wait long.

## Rules that must always hold
1. A fan is never started against closed gates, and the last open gate is never closed on a turning fan.
2. New gates open before old ones close.
3. A machine is cleared to run only when every duct on its path meets its minimum flow.
4. After a machine stops, air keeps moving through its ducts for its whole clearing time.
5. A cleared machine never loses its air because another one starts or stops.
6. A stuck gate or a failed fan causes a new plan, and supervisors see who must wait, and why.
7. If the keeper dies or is cut off, no machine stays cleared.
