# Dust Extraction Keeper
In a furniture factory, the woodworking machines share a branching system of ducts, through which fans suck away their sawdust. Each machine joins the ducts at a *gate*, which lets air in while it's open. If the air in a duct moves too slowly, dust settles there.

This program, the *keeper*, opens the gates and runs the fans as machines start and stop. It only lets a machine cut once there's enough air for it, and keeps the air moving for a while after the machine stops. When a gate sticks or a fan fails, it uses the others, and shows supervisors which machines must wait, and why.

**Lock out a fan before anyone works on it.** The keeper restarts failed fans without warning, to see whether they've been mended. **That may start sound fans too, with every machine off.** A fan whose starts are limited may also keep running for up to an hour with every machine off. Read the [limits](#limits) before you use the keeper in a real factory.

## Try it
You need Stet, Python 3 and two terminals in this folder. In the first, build the keeper and start a pretend factory:

    stet build
    python3 demo/controller.py demo/plant.json 8700

In the second, start the keeper:

    tmp/main demo/plant.json --controller http://127.0.0.1:8700 --board tmp/board.txt

Its first argument is a file that describes the *plant*, which means the ducts, gates, machines and fans. `--controller` is the address of the *controller*, the device that's wired to them all. `--board` names a file for the *board*, a table that shows supervisors the state of everything.

In the first terminal, type these lines about five seconds apart. They switch on two machines, and then make the large fan fail:

    saw
    planer
    break large

The keeper prints each change as it happens. The small fan can only serve one of the two machines, so a few seconds later tmp/board.txt has the time, and then this:

    controller      in contact
    machine saw     cleared to run
    machine sander  idle
    machine planer  must wait: the fans have too little air to spare
    gate saw        open
    gate sander     closed
    gate planer     closed
    gate east-end   open
    gate main-end   open
    fan small       running
    fan large       stopped (FAILED: won't run)

The gates `east-end` and `main-end` have no machines. They're open because the saw's gate alone would leave its ducts too slow.

Ctrl-C stops the keeper. No machine may cut after that, but it **leaves the gates and fans as they are**, since there may be dust in the ducts. Ctrl-D stops the pretend factory. The keeper exits with 2 if there's a mistake in its options or in the plant file. For real use, build it with `stet release`, which writes out/main.

## How it works
About twice a second, the keeper *polls* the controller. It takes a *reading* of every machine, gate and fan, makes a *plan* of the machines to serve and the gates and fans for them, and gives *orders* that move one step toward that plan. Polling, printing and saving the board run side by side, so a display that's stuck doesn't delay extraction.

The rest of this page uses these terms:
- A machine *has air* if its gate is open, the fans that are at full speed can supply every gate that may be open, and every duct from it to the fans meets its minimum flow.
- A machine is *cleared*, which lets it cut, while it's switched on and has air.
- After a machine stops, its ducts need air for its *clearing time*, to be rid of its dust. It's then *idle*.
- An *extra gate* is opened just to let in more air. It may be a gate with no machine, or an idle machine's.
- A gate or a fan is a *part*. One that doesn't follow its order in time has a *fault*, which the board shows, and the others are *sound*.
- A part that fails is *set aside*, so that plans are made without it, until it recovers or gets another try, which is called a *retry*.

### When air is short
Machines that have air keep it, and a small one may pass a large one that doesn't fit yet. Once a machine has waited for the plant file's `patience_seconds`, and would be let in if the machines that came after it had finished, air is *held* for it. During that *hold*, later machines get no new air, and the board tells them `air is being held for planer`. The hold ends when the held machine has air or is switched off.

### Keeping an idle machine's gate shut
While an idle machine's gate serves as an extra gate, its hood draws air, even if someone is setting the machine up. To prevent that, *mark* the machine with `"shut_when_idle": true` in the plant file.

A marked machine gets air like any other, to run and to have its ducts cleared, and meanwhile its flow counts for other machines too. Once the board shows it `idle`, its gate closes, after any that take its place have opened. Extra gates are chosen among the others. A machine whose duct can't do without it is told `duct main can't reach its minimum flow`. The limits below say when an idle hood may still draw.

### Limiting a fan's starts
A motor can overheat if it's started too often, so the plant file may give a fan `starts_per_hour`. That fan's *gap* is an hour divided by this number. Its starts are at least a gap apart, retries included.

- A fan keeps running until its gap has passed, and the board shows it *running on* while that's the only reason. If no machine is to have air, the open gates stay open, apart from marked machines'. A machine that starts again on them is usually cleared at once, and they give way to one that needs other gates.
- The *usual choice* of fans is the fewest and smallest that will do. The keeper *changes down* to it once it has left a running fan out for `change_down_seconds` on end, and that fan's gap has passed. A fan that's started to change down stays on until the work changes, a part fails or another fan's gap ends.
- No fan is started while the sound ones that are running can supply the gates, except to change down, or to retry a failed one for a waiting machine. A fan that the others make needless stops once its gap has passed.
- A fan is still stopped within its gap if it fails, or if no gate stays open for it. It then *rests* until the gap has passed, and plans are made without it. Unless it has a fault, it shows `stopped (resting)`, and a machine that only waits for that is told `fan large is resting`. No air is held for that machine.

### When a fan fails
Sound fans serve whichever machines they can, apart from those that a hold keeps back. A fan that shows `won't run` is retried when they can't serve a machine, or else as a change down while they supply the gates.

### When the factory is busy
From a standstill, or after a fan has failed, the fans start once the first machine's gates are open, along with any that were opening already. Machines that are switched on afterwards don't put that off. Their gates open once the fans have been started, or once there's air if they need other fans. While air is in use, a machine doesn't wait for the fans that only later ones need. The orders do this by aiming for one *leg* of the plan at a time, which leaves some of its new gates for later.

An idle, marked machine's gate only waits for the gates that take its place, and those that were opening already. Machines that are switched on meanwhile may wait for one more gate's travel instead.

Machines only wait behind another for closing gates if that one would fit, on the fans that can be used, once those gates have closed.

## The plant file
The plant file is JSON, and demo/plant.json is an example. Flows are whole numbers from 1 to a billion, in any one unit. A name can't be blank, or contain a control character (U+0000 to U+001F, or U+007F to U+009F).

| Field | Meaning |
|-|-|
| `ducts` | Each duct has a `name` and a `min_flow`. It leads `into` either `"fans"` or a duct that's listed above it. |
| `machines` | Each machine has a `name`, which is also its gate's, the `duct` that it's on, the `flow` that its open gate draws, and its clearing time in `clear_seconds`. It may have `shut_when_idle`, which is `false` by default. |
| `extra_gates` | These are the gates with no machine, if there are any. Each has a `name`, a `duct` and a `flow`. |
| `fans` | Each fan has a `name` and a `capacity`, which is the flow that it can supply. It may have `starts_per_hour`, from 1 to 3600. All the fans pull on the same ducts. |
| `gate_seconds` | A gate may take this long to move. The default is 10. |
| `fan_seconds` | A fan may take this long to start or stop. The default is 20. |
| `retry_seconds` | The parts that are set aside are all retried this long after the last of them failed, once no other part is moving. The default is 60. |
| `patience_seconds` | A machine waits this long, switched on and without air, before air is held for it. The default is 120. |
| `change_down_seconds` | A running fan is kept for this long after the usual choice leaves it out. By default there's no delay. |

## The controller
The keeper reaches the plant through one controller, so real hardware needs a gateway that speaks this protocol. Each poll makes two calls. `GET /state` has to list exactly the plant file's machines, gates and fans:

    {"revision": 7, "clock_ms": 1000, "keeper": "…", "expires_ms": 5500,
     "running": {"saw": true},
     "gates": {"saw": {"ordered_on": true, "position": "on"}},
     "fans": {"small": {"ordered_on": true, "position": "moving"}}}

`running` says whether a machine is switched on, even if it's still waiting to be cleared. A `position` is `on` (fully open, or at full speed), `off` or `moving`. `keeper` and `expires_ms` are from the last orders that were accepted, or `""` and 0.

`PUT /orders` lists all that's to be open, running and cleared:

    {"revision": 7, "keeper": "…", "expires_ms": 6000, "gates": ["saw"], "fans": ["small"], "cleared": []}

Safety depends on the controller doing its part:
- It refuses orders, with 409, unless `revision` is its own and its clock is before `expires_ms`. It adds 1 to its revision when it accepts them.
- When its clock reaches `expires_ms`, it withdraws the clearances, and leaves the gates and fans alone.
- It keeps a machine from cutting unless it's cleared.

You can run a second keeper as a backup. It stands by while the first one's orders are in force, and takes control once they've expired.

## Limits

### Safety: fans and gates that move without warning
- **Failed fans and stuck gates are retried without warning,** so that a mended one comes back by itself. While a machine or a dusty duct needs a failed fan, it's ordered on every minute or two, or once a gap, even at night. Each retry may start sound fans too, with every machine off.
- **A gate may open with every machine off.** If a fan comes on by itself, the keeper orders it off and opens a gate until it has stopped, so that the ducts don't collapse. A gate that sticks takes `gate_seconds` to notice, before the next is tried.

### Safety: when a marked machine's hood may draw
- **An idle, marked machine's gate stays open while another machine's air depends on it.** If the sander stops while the saw cuts on, and no other gate can take over within the fans' capacity, the sander's closes only once the saw's ducts are clear. No further machine is let in on the strength of it, but one that finds air at its own gate is cleared, and keeps it open too.
- **A turning fan gets a marked machine's gate if it has no other,** because the rest are stuck, marked too, or would let in a machine that has to wait. For a fan that's running on, that lasts until its gap has passed. A working extra gate avoids this.
- **A marked machine isn't idle while it has dust to clear,** which it has once it's switched on, even if it was never cleared. Its gate opens whenever there's air for that. It also opens if it isn't fully closed after a restart, or a break in the readings.
- **A keeper that gets control back may open an idle, marked machine's gate,** for dust that another keeper has cleared.

### Safety: dust and faults that go unnoticed
- **Flows are worked out from the plant file, and not measured.** A blocked duct or a full filter isn't noticed.
- **The keeper only knows what its readings show,** and they may be 3 s apart. If the air fails and comes back between two, or a machine starts and stops, clearing doesn't start over.
- **Nothing is saved over a restart.** The order of the machines, their waiting times and the faults are forgotten. So is dust behind a closed gate, if a fault cut its clearing short or it was still waiting: the board says `idle`, and the dust stays until that gate next has air.
- **A fan's fault may go unshown for up to `fan_seconds`.** That happens if it shows `won't run`, and comes up to speed by itself just after a retry.

### Wear on the motors
- **A new keeper doesn't know that a fan was resting,** and may start it within its gap. A fan that it finds ordered on, at the start or after another keeper, counts as started then, and runs for a whole gap more.
- **A gate that's stuck open can cost a sound fan two starts at each retry,** if that fan has no `starts_per_hour`.

### Waiting for air
- **No machine is stopped, and no gates are swapped, to make room.** New gates open before old ones close, so the fans have to supply both. A machine may wait even though it would fit with other extra gates, and no air is held for it then. That goes too for one that's switched on while the first machine's gates are still opening.
- **The search for gates is bounded.** With more than eight gates, it can miss a choice that fits. A machine then waits, or its dust stays after a fault, and the board says `no choice of gates was found`. That's likeliest where the fans have little to spare. No air is held for a machine unless a choice is found for it.
- **A retry waits for a lull.** In a busy factory, a mended fan or gate may wait up to three `gate_seconds`, two `fan_seconds` and 15 s beyond `retry_seconds`.
- **One wrong reading of the only open gate stops its fan** for the rest of that fan's gap.
- **A machine that starts again on a running-on fan's gates isn't always cleared at once.** Another gate may have to close first.

### Holds
- **A hold doesn't keep back a machine whose gate already has air** when it's switched on, because it's being cleared or serves as an extra gate. That machine is cleared, so one that keeps restarting within its clearing time can make the held machine wait for as long as it goes on. A gate that's open for a running-on fan may have air too, until the held machine's gates have opened. One whose gate is already open or opening may get air too, and so does one whose gate the held machine needs as an extra gate.
- **Earlier waiting machines that keep being switched off and on can put off a hold** for as long as that lasts.
- **Machines that have waited `patience_seconds` are let in one at a time,** however much air there is. Thirty took 146 s, with gates that take 5 s. A long `patience_seconds` avoids it.
- **Air is held for a machine whose stuck gate or failed fan is due for another try,** or it could wait all day once the part was mended. So a large machine that's left switched on with a stuck gate holds the others back after each retry, until there's room to try it. Switching it off ends that.

### The size of the plant
- **The largest plant that's promised has 500 machines.** At worst, with all of them waiting and every search giving up, a plan took about 1.5 s, or 2 s with 500 ducts in a row. It takes up to 70% longer while a fan rests. It takes up to twice as long at a poll where another machine would fit while a gate is closing. If a plan takes over 2.5 s, clearing never ends, and at over 5 s the controller refuses every order.

## What's proved
Stet's prover shows that these rules are true for any plant and any reading. `stet prove` checks the proofs.

### Gates and fans
- No fan is told to run unless a gate is open and is to stay open. The last such gate isn't told to close until every fan has stopped.
- While a fan is turning, a gate is ordered open, unless every gate has been set aside. That gate is open already, or hasn't been set aside.
- No gate is told to close until all the plan's gates are open, or all those of its present leg. While a machine has air and needs it, only an idle, marked machine's gate or one that's set aside is told to close before the plan's are open.
- Orders open and start nothing that isn't in the plan. The plan includes no gate or fan that has been set aside, unless that one is already on.

### Machines
- A machine is cleared exactly when it's switched on and has air under the new orders. The orders that the keeper gives as it stops clear nobody.
- A machine *needs air* from the first reading that shows it switched on, at least until readings at most 3 s apart have shown it stopped, with air, for its whole clearing time. At the start, or after a longer break in the readings, so does any machine whose gate isn't closed.
- A poll's orders never take the air from a machine that has it and needs it, whatever other machines do. That air is still there at the next reading, unless a gate or a fan moves by itself.
- For every machine that needs air, the plan either has enough gates or gives a reason to wait.
- While air is held for a machine, no later one that was waiting joins the plan, unless it has air already. Nor is its gate newly ordered open, unless the held machine is in the plan too, or no fan is to run.
- Once the keeper counts a marked machine as idle, it never newly opens that gate for another machine, or to keep a fan running. It only opens it for a fan that has yet to stop, when every usable gate is an idle, marked machine's. That the gate closes in the first place is only tested.

### Motors
- A keeper never starts a fan within the gap after a start that it has seen. The gap counts from the reading that showed the start, or from when the order expired if that's sooner. Its own order counts as a start too, if another keeper may have undone it unseen.
- Within its gap, a running fan is only told to stop if it has been set aside, or no gate is both open and ordered open.
- **Nothing is proved about how often a fan without `starts_per_hour` is started,** or about starts from before the keeper was restarted.

### Input and output
- If a plant file is accepted, the keeper's ducts, connections, flows, marked machines, fans and times are the file's.
- Each machine, gate and fan gets the state that was reported under its name. Orders name just what's to be on and cleared, carry the revision of the reading that they're based on, and expire 5 s after it.

The proofs start from decoded JSON, and end before the orders are encoded. They're about readings, so they say nothing of a machine that starts and stops between two of them. They rely on the controller doing its part.

## What's only tested
`stet test --scripts` runs the tests. Most of them run the keeper against a model factory, which has its own copy of the ducts and flows and checks the rules as it goes. A model supervisor checks the board against it at every poll. They test these rules, which aren't proved:

- A machine gets air in the first place, and again after a fault, even while others keep being switched on. Clearing ends, the fans stop, and no machine begins to need air without cause.
- Machines are served in the right order, and only wait behind one that would fit once the old gates have closed. The keeper knows which are earlier, how long each has waited, and whether air should be held for it.
- No needless gate stays open. In a plant of up to eight gates, nobody waits if opening more gates would give them air, unless air is being held or those gates are idle, marked machines'.
- The right gate opens for a fan that comes on by itself, and closes again.
- The keeper chooses the right fans, uses those that are running, changes down, and tries failed fans last. The fans settle.
- Running on ends, the right gates stay open for it, and they give way. The keeper knows which machines only wait for a resting fan, and none does without a fault.
- An idle, marked machine's gate closes, even in a busy factory. It only stays open while nothing can take its place, and no further machine is let in on the strength of it.
- Faults are noticed, even after a change of keepers, and the parts are retried.
- All that the board says is true. That includes each reason to wait, and whether the search gave up.

These are tested on random days, with faults, slow parts, flickering sensors, restarts and lost orders, in random plants of up to 23 gates. Some of those are so tight that the search gives up, and some of the small ones have fans with gaps, or marked machines. Busy factories are tested with random plants of 24 machines, whose gates take up to 10 s to move.

The rest of the program is only tested too:
- Tests decode and encode the JSON, take the revision and the clock from a reply, check that the orders that were made are sent, and see that a bad plant file or reply is refused.
- The loop around the polls runs on a simulated network, with lost and late calls, kills, signals, and a second keeper that shares the board. Those tests check that the air is left moving when the keeper stops, and that the starts that the controller accepts are a gap apart.
- The built program runs in real time, with up to 500 machines, and with a paused terminal.

## What's checked as it runs
The keeper checks that the usable fans can supply each plan's gates, and that its lists have the plant's sizes. Only a bug could fail these checks. The keeper would then exit, and its clearances would lapse.
