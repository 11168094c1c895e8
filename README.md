# Dust Extraction Keeper
Opens duct gates and runs extraction fans as woodworking machines start and stop. It opens extra gates where a duct would flow too slowly, keeps clearing a machine's ducts after it stops, makes a new plan when a gate sticks or a fan fails, and shows supervisors which machines must wait, and why.

**Lock out a fan before anyone works on it.** The keeper restarts failed fans without warning, even with every machine off. A fan with `starts_per_hour` may also run for its whole gap, up to an hour, with every machine off.

## Try it
Build it with `stet release`. In one terminal, start the pretend factory:

    python3 demo/controller.py demo/plant.json 8700

In another, start the keeper:

    out/main demo/plant.json --controller http://127.0.0.1:8700 --board /tmp/board.txt

In the first, type `saw`, `planer` and `break large`, a few seconds apart. The keeper prints each change, and the `--board` file always has the whole picture:

    controller      in contact
    machine saw     cleared to run
    machine sander  idle
    machine planer  must wait: the fans have too little air to spare
    …
    fan small       running
    fan large       stopped (FAILED: won't run)

Polling, printing and saving the board run side by side, so a display that's stuck doesn't hold up extraction. Ctrl-C withdraws every clearance and **leaves the gates and fans as they are**, since there may be dust in the ducts. The exit code is 2 for a mistake in the options or the plant file.

## The plant file
See demo/plant.json. Flows are whole numbers from 1 to a billion, in any one unit. A name can't be blank, or hold a control character (U+0000 to U+001F, or U+007F to U+009F).

| Field | What it has |
|-|-|
| `ducts` | The table of minimum flows: each duct's `name`, its `min_flow`, and what it leads `into`, which is `"fans"` or a duct listed above it |
| `machines` | `name`, which is also its gate's, the `duct` that it's on, the `flow` that its open gate draws, `clear_seconds` of air after it stops, and `shut_when_idle`, which is `true` or `false` (false) |
| `extra_gates` | Gates with no machine, if any: `name`, `duct` and `flow` |
| `fans` | `name`, `capacity` and, if its motor has a limit, `starts_per_hour`, from 1 to 3600. They all pull on the same ducts |
| `gate_seconds`, `fan_seconds` | How long a gate may take to move (10), and a fan to start or stop (20) |
| `retry_seconds` | How long faulty gates and fans are left alone, from when the last of them failed, before they all get another try (60). That also waits for any that are moving |
| `patience_seconds` | How long a machine waits, switched on and without air, before air is held for it (120) |
| `change_down_seconds` | How long a running fan is kept after a better choice would leave it out (no delay) |

## When air is short
Machines that have air keep it, and a small one may pass a large one that doesn't fit yet. Once a machine has waited for `patience_seconds`, and would be let in if the machines that came after it had finished, air is held for it. Later machines get no new air until it has some or is switched off, and the board tells them `air is being held for planer`.

## When the floor is busy
From rest, or after a fan has failed, the fans start once the first machine's gates are open, along with any that were opening already. Machines that are switched on afterwards don't put that off: their gates open once the fans have been started, or once there's air if they need other fans. While air is in use, a machine doesn't wait for the fans that only later ones need.

An idle, marked machine's gate only waits for the gates that take its place, and those that were opening already. Machines that are switched on meanwhile may wait for one more gate's travel instead.

Machines only wait behind another for closing gates if that one would fit, on the fans that can be used, once those gates have closed.

## Keeping an idle machine's gate shut
An idle machine's gate may be used as an extra gate, and its hood then draws while someone is setting up. To prevent that, *mark* the machine with `"shut_when_idle": true`.

A marked machine gets air like any other, to run and to have its ducts cleared, and meanwhile its flow counts for other machines too. Once the board shows it `idle`, its gate closes, after any that take its place have opened. Gates that just let air in, for a slow duct or a turning fan, are chosen among the others. A machine whose duct can't do without it is told `duct main can't reach its minimum flow`. The limits below say when an idle hood may still draw.

## Sparing the motors
A fan's *gap* is an hour divided by its `starts_per_hour`. Its starts are at least that far apart, retries included.

- **Running on.** A fan keeps running until its gap has passed, and shows `running on` while that's the only reason. If no machine is to have air, the open gates stay open, apart from marked machines', so a machine that starts again on them is cleared at once. They give way to one that needs other gates.
- **Using what runs.** No fan is started while the sound ones that are running can supply the gates, except to retry a failed one for a waiting machine, or to change down. A change down happens once the usual choice, of the fewest and smallest fans, has left a running one out for `change_down_seconds` on end, and its gap has passed. A fan that's started to change down stays on until the work changes, a part fails or another fan's gap ends. A fan that the others make needless stops once its gap has passed.
- **Resting.** A fan is still stopped within its gap if it fails, or no gate stays open for it. Plans are then made without it. Unless it's marked as failed, it shows `stopped (resting)`, and a machine that only waits for that is told `fan large is resting`. No air is held for that machine.
- **Failed fans come last,** in any plant. Sound fans serve whoever they can, apart from those that a hold keeps back. A fan that's marked `won't run` is retried when they can't, or else as a change down while they supply the gates.

## The controller
The keeper reaches the plant through one controller, so real hardware needs a gateway that speaks this protocol. About twice a second, it makes two calls. `GET /state` has to list exactly the plant file's machines, gates and fans:

    {"revision": 7, "clock_ms": 1000, "keeper": "…", "expires_ms": 5500,
     "running": {"saw": true},
     "gates": {"saw": {"ordered_on": true, "position": "on"}},
     "fans": {"small": {"ordered_on": true, "position": "moving"}}}

`running` says whether a machine is switched on, even if it's still waiting to be cleared. A `position` is `on` (fully open, or at full speed), `off` or `moving`. `keeper` and `expires_ms` are from the last orders that were accepted, or `""` and 0.

`PUT /orders` lists all that's to be open, running and cleared:

    {"revision": 7, "keeper": "…", "expires_ms": 6000, "gates": ["saw"], "fans": ["small"], "cleared": []}

Safety depends on the controller doing its part:
- It refuses orders, with 409, unless `revision` is its own and its clock is before `expires_ms`. It adds 1 to its revision when it accepts them.
- When its clock reaches `expires_ms`, it withdraws the clearances, and leaves the gates and fans alone.
- It keeps a machine from cutting unless it's cleared.

## Limits
- **Failed fans and stuck gates are retried without warning,** so that a mended one comes back by itself. While a machine or a dusty duct needs a failed fan, it's ordered on every minute or two, or once a gap, even at night.
- **Flows are worked out from the plant file, and not measured.** A blocked duct or a full filter isn't noticed.
- **No machine is stopped, and no gates are swapped, to make room.** New gates open before old ones close, so the fans have to supply both. A newcomer may wait even though it would fit with other extra gates, and no air is held for it then. That goes too for one that's switched on while the first machine's gates are still opening.
- **A retry waits for a lull.** On a busy floor, a mended fan or gate may wait up to three `gate_seconds`, two `fan_seconds` and 15 s beyond `retry_seconds`.
- **A hold doesn't keep back a machine whose gate already has air** when it's switched on, because it's being cleared or serves as an extra gate. That machine is cleared, so one that keeps restarting within its clearing time can make the held machine wait for as long as it goes on. A gate that's open for a running-on fan may have air too, until the held machine's gates have opened. One whose gate is already open or opening may get air too, and so does one whose gate the held machine needs as an extra gate.
- **Air is held for a machine whose stuck gate or failed fan is due for another try,** or it could wait all day once the part was mended. So a large machine that's left switched on with a stuck gate holds the others back after each retry, until there's room to try it. Switching it off ends that.
- **Earlier waiting machines that keep being switched off and on can put off a hold** for as long as that lasts.
- **The search for gates is bounded.** With more than eight gates, it can miss a choice that fits. A machine then waits, or its dust stays after a fault, and the board says `no choice of gates was found`. That's likeliest where the fans have little to spare. No air is held for a machine unless a choice is found for it.
- **A gate may open with every machine off.** If a fan comes on by itself, the keeper orders it off and opens a gate until it has stopped, so that the ducts don't collapse. A gate that sticks takes `gate_seconds` to notice, before the next is tried.
- **An idle, marked machine's gate stays open while another machine's air depends on it.** If the sander stops while the saw cuts on, and no other gate can take over within the fans' capacity, the sander's closes only once the saw's ducts are clear. No further machine is let in on the strength of it, but one that finds air at its own gate is cleared, and keeps it open too.
- **A turning fan gets a marked machine's gate if it has no other,** because the rest are stuck, marked too, or would let in a machine that has to wait. For a fan that's running on, that lasts until its gap has passed. A working extra gate avoids this.
- **A marked machine isn't idle while it has dust to clear,** which it has once it's switched on, even if it was never cleared. Its gate opens whenever there's air for that. It also opens if it isn't fully closed after a restart, or a break in the readings.
- **Nothing is saved over a restart.** The queue, the waiting times and the faults are forgotten. So is dust behind a closed gate, if a fault cut its clearing short or it was still waiting: the board says `idle`, and the dust stays until that gate next has air.
- **A new keeper doesn't know that a fan was resting,** and may start it within its gap. A fan that it finds ordered on, at the start or after another keeper, counts as started then, and runs for a whole gap more.
- **The keeper only knows what its readings show,** and they may be 3 s apart. If the air fails and comes back between two, or a machine starts and stops, clearing doesn't start over.
- **The largest plant that's promised has 500 machines.** At worst, with all of them waiting and every search giving up, a plan took about 1.5 s, and it takes up to 70% longer while a fan rests. It takes up to twice as long at a poll where another machine would fit while a gate is closing. At over 2.5 s clearing never ends, and at over 5 s the controller refuses every order.

## What's proved
At each poll, the keeper takes a *reading* from the controller, makes a *plan* of the machines to serve and the gates and fans for them, and gives *orders* that move toward that plan. On a busy floor, they aim for a *leg* of it first, which leaves some of its new gates for later. These rules hold for any plant and any reading.

A machine *has air* if its gate is open, the fans at speed can supply every gate that may be open, and every duct from it to the fans meets its minimum. Those flows are worked out from the plant file, and not measured. A gate or fan that fails is *set aside* until it recovers or is retried.

Gates and fans:
- No fan is told to run unless a gate is open and is to stay open. The last such gate isn't told to close until every fan has stopped.
- While a fan is turning, a gate is ordered open, unless every gate has been set aside. That gate is open already, or hasn't been set aside.
- No gate is told to close until all the plan's gates are open, or all those of its present leg. While a machine has air and needs it, only an idle, marked machine's gate or one that's set aside is told to close before the plan's are open.
- Orders open and start nothing that isn't in the plan. The plan includes no gate or fan that has been set aside, unless that one is already on.

Machines:
- A machine is cleared exactly when it's switched on and has air under the new orders. The orders that the keeper gives as it stops clear nobody.
- A machine *needs air* from the first reading that shows it switched on, at least until readings at most 3 s apart have shown it stopped, with air, for its whole clearing time. At the start, or after a longer break in the readings, so does any machine whose gate isn't closed.
- A poll's orders never take the air from a machine that has it and needs it, whatever other machines do. That air is still there at the next reading, unless a gate or a fan moves by itself.
- For every machine that needs air, the plan either has enough gates or gives a reason to wait.
- While air is held for a machine, no later one that was waiting joins the plan, unless it has air already. Nor is its gate newly ordered open, unless the held machine is in the plan too, or no fan is to run.
- Once the keeper counts a marked machine as idle, it never newly opens that gate for another machine, or to keep a fan running. It only opens it for a fan that has yet to stop, when every usable gate is an idle, marked machine's. That the gate closes in the first place is only tested.

Motors:
- A keeper never starts a fan within the gap after a start that it has seen. The gap counts from the reading that showed the start, or from when the order expired if that's sooner. Its own order counts as a start too, if another keeper may have undone it unseen.
- Within its gap, a running fan is only told to stop if it has been set aside, or no gate is both open and ordered open.
- **Nothing is proved about how often a fan without `starts_per_hour` is started,** or about starts from before the keeper was restarted.

Input and output:
- If a plant file is accepted, the keeper's ducts, connections, flows, marked machines, fans and times are the file's.
- Each machine, gate and fan gets the state that was reported under its name. Orders name just what's to be on and cleared, carry the revision of the reading that they're based on, and expire 5 s after it.

The proofs start from decoded JSON, and end before the orders are encoded. They're about readings, so they say nothing of a machine that starts and stops between two of them. They rely on the controller doing its part.

## What's only tested
- That a machine gets air in the first place, or again after a fault, also while others keep being switched on, that clearing ends and the fans stop, and that a machine doesn't begin to need air without cause. So are the order of the queue, the choice of fans, and that no needless gate stays open. In a plant of up to eight gates, nobody waits if opening more gates would give them air, unless air is being held or those gates are idle, marked machines'.
- Which machines are earlier, how long each has waited, and whether air should be held for it. So is which gate opens for a stray fan, and that it closes again.
- Using the fans that run, changing down, that the fans settle, that running on ends, which gates stay open for it and that they give way, and that failed fans come last. So is which machines only wait for a resting fan, and that none does without a fault.
- That an idle, marked machine's gate closes, also on a busy floor, that it only stays open while nothing can take its place, and that no further machine is let in on the strength of it.
- That machines only wait behind one that would fit once the old gates have closed.
- Noticing faults, also after a change of keepers, and retrying the parts, whether a reason to wait is the true one, including whether the search gave up, and all that the board says.
- Decoding and encoding JSON, taking the revision and clock from a reply, sending the orders that were made, and refusing a bad plant file or reply.
- The loop around the polls, with its clock: lost and late calls, kills, signals, and a second keeper that shares the board, on a simulated network. That includes leaving the air moving when the keeper stops, and that the starts that the controller accepts are a gap apart.
- The built program in real time, with up to 500 machines, and with a paused terminal.

The first six are tested on random days, with faults, slow parts, flickering sensors, restarts and lost orders, in random plants of up to 23 gates. Some of those are so tight that the search gives up, and some of the small ones have fans with gaps, or marked machines. Busy floors are tested in random plants of 24 machines, whose gates take up to 10 s to move. A model factory with its own copy of the ducts and flows checks the rules as it goes, and a model supervisor checks the board against it at every poll.

## What's checked as it runs
That the usable fans can supply each plan's gates, and that lists have the plant's sizes. Only a bug could fail these checks. The keeper would then exit, and its clearances would lapse.
