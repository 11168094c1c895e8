# Dust Extraction Keeper
Opens duct gates and runs extraction fans as woodworking machines start and stop. It opens extra gates where a duct would flow too slowly, keeps clearing a machine's ducts after it stops, makes a new plan when a gate sticks or a fan fails, and shows supervisors which machines must wait, and why.

## Try it
Build it with `stet release`. In one terminal, start the pretend factory:

    python3 demo/controller.py demo/plant.json 8700

In another, start the keeper:

    out/main demo/plant.json --controller http://127.0.0.1:8700 --board /tmp/board.txt

In the first, type `saw`, `planer` and `break large`, a few seconds apart. The keeper prints each change, and the `--board` file always has the whole picture:

    controller      in contact
    machine saw     cleared to run
    machine sander  idle
    machine planer  must wait: the fans have too little air to spare
    …
    fan small       running
    fan large       stopped (FAILED: won't run)

Polling, printing and saving the board run side by side, so a display that's stuck doesn't hold up extraction. Ctrl-C withdraws every clearance and **leaves the gates and fans as they are**, since there may be dust in the ducts. The exit code is 2 for a mistake in the options or the plant file.

## The plant file
See demo/plant.json. Flows are whole numbers from 1 to a billion, in any one unit.

| Field | What it has |
|-|-|
| `ducts` | The table of minimum flows: each duct's `name`, its `min_flow`, and what it leads `into`, which is `"fans"` or a duct listed above it |
| `machines` | `name`, which is also its gate's, the `duct` that it's on, the `flow` that its open gate draws, and `clear_seconds` of air after it stops |
| `extra_gates` | Gates with no machine, if any: `name`, `duct` and `flow` |
| `fans` | `name` and `capacity`. They all pull on the same ducts |
| `gate_seconds`, `fan_seconds` | How long a gate may take to move (10), and a fan to start or stop (20) |
| `retry_seconds` | How long after the latest fault the faulty gates and fans get another try (60) |

## The controller
About twice a second, the keeper makes two calls. `GET /state` has to list exactly the plant file's machines, gates and fans:

    {"revision": 7, "clock_ms": 1000, "keeper": "…", "expires_ms": 5500,
     "running": {"saw": true},
     "gates": {"saw": {"ordered_on": true, "position": "on"}},
     "fans": {"small": {"ordered_on": true, "position": "moving"}}}

`running` says whether a machine is switched on, even if it's still waiting to be cleared. A `position` is `on` (fully open, or at full speed), `off` or `moving`. `keeper` and `expires_ms` are from the last orders that were accepted, or `""` and 0.

`PUT /orders` lists all that's to be open, running and cleared:

    {"revision": 7, "keeper": "…", "expires_ms": 6000, "gates": ["saw"], "fans": ["small"], "cleared": []}

Safety depends on the controller doing its part:
- It refuses orders, with 409, unless `revision` is its own and its clock is before `expires_ms`. It adds 1 to its revision when it accepts them.
- When its clock reaches `expires_ms`, it withdraws the clearances, and leaves the gates and fans alone.
- It keeps a machine from cutting unless it's cleared.

## What's proved
For any plant, reading and plan, these hold of the orders that the keeper works out:
- No fan is told to run unless a gate is open and is to stay open. The last such gate isn't told to close until every fan has stopped.
- No gate is told to close until all the plan's gates are open.
- A machine is cleared exactly when it's switched on, its gate is open, the fans at speed can supply every gate that may be open, and every duct from it to the fans meets its minimum. Those flows are worked out from the plant file, and not measured.

The clearing timer only runs out after the whole clearing time, and starts over if it's told that the machine ran or its air failed. That it's told so at each reading is only tested.

## What's only tested
- The plans: that they choose the right extra gates and fans, keep air on a machine while it runs and while its ducts are cleared, and leave nobody waiting needlessly. Random days in small random plants are run against a model factory that checks the rules as it goes.
- Noticing faults, and what the board says.
- Matching names in the plant file and in the controller's JSON.
- Lost and late calls, kills, signals and a second keeper, on a simulated network.
- The built program in real time, with up to 500 machines.
