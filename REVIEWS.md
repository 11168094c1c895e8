# Reviews

## 2027-01-07, at 8b57d9f
Every case below was seen on the built program, in real time, against demo/controller.py's factory. Unless a case says otherwise, there's one duct, and machines clear in 2 s.

### Bugs
**1. With no fault, a fan is started and stopped once a second, for the whole of another fan's gap.**

    {"ducts": [{"name": "main", "into": "fans", "min_flow": 1000}],
     "machines": [{"name": "saw", "duct": "main", "flow": 2200, "clear_seconds": 2},
                  {"name": "planer", "duct": "main", "flow": 1800, "clear_seconds": 2}],
     "fans": [{"name": "small", "capacity": 1900, "starts_per_hour": 12},
              {"name": "medium", "capacity": 2700},
              {"name": "large", "capacity": 3300}]}

- Input: type `saw`, and 5 s later `planer`. Then touch nothing.
- Right answer: the fans settle, and `large` is started once at most. The work doesn't change, README.md says that no fan is started while the running ones will do except to change down, and starting a motor like this could burn it out. With no `starts_per_hour` in the file, `large` is started once.
- What it did: `large` was ordered on and off at alternate polls, **298 starts in five minutes**, until `small`'s gap had passed. The board flips between `starting` and `stopping`, and shows no fault. Both machines stay cleared.
- `"change_down_seconds": 20` only puts it off for 20 s.
- It also happens when work drops. Take fans `a` (2000, 30 starts an hour), `b` (2000) and `large` (5000). Switch on machines of 1500, 1500 and 5000, and 6 s later switch off the last. `large` got 113 starts in two minutes.
- It came up with no fault on 575 of 40,000 random days, run through the scratch caller below. All of those had three or four fans, some with `starts_per_hour` and some without.

**2. A failed fan that comes up to speed by itself just after a retry has no mark for 19 s.** This is minor, and the last ticket's closing note mentioned it.
- Input: a minimum of 800, a saw (1000), fans `a` (1500) and `b` (3000), and `"retry_seconds": 15`. The controller holds `a` at `moving`, so it's marked `won't run`. The saw is on for the first 25 s. At 38 s, `a` reports `on`, though it's ordered off.
- Right answer: `FAILED: won't stop` at the next poll. NOTES.md says that a fan that leaves its position by itself has failed at once.
- What it did: it showed a plain `stopping` for 19 s, while the fan was at full speed. A gate stayed open for it.

### For the owner to decide
README.md doesn't warn of these three:
- **A sound fan starts with every machine off.** A saw (3500) needs both `small` (1500, 60 starts an hour) and `large` (3000). `large` fails, and the saw is switched off. Every retry for the saw's dust, about 80 s apart, starts `small` too, which then runs for its gap. The lock-out warning only speaks of restarting failed fans.
- **A gate that's stuck open can cost a sound fan about 100 starts an hour.** Take a minimum of 2500, a saw (1200), extra gates of 1600, 800 and 600, and two fans of 3900. With the 800 gate stuck open and the saw running, each retry changes the gates and changes them back, and starts the second fan both times.
- **A machine that starts again on a running-on fan's gates isn't always "cleared at once".** A saw (1000) and a planer (2500) stop, the large fan stops, and the small one (1500) runs on with both gates open. The saw then waits for the planer's gate to close.

README.md or NOTES.md names these, and each could hurt:
- **A marked hood draws while the board says `idle`.** In the ticket's third plant, the saw is waiting. Switching the sander on for 1 s, without its ever being cleared, lets the saw in, and the sander's gate then stays open for as long as the saw runs. A lone marked sander's also stays open while its fan runs on.
- **A marked hood starts to draw long after its machine was switched off.** In that plant, with both machines marked, the sander is switched on, is refused, and is switched off. Its gate opens when the saw is next switched on, however much later, when someone may be setting up.
- **A restart forgets dust.** The only fan fails in mid-cut, the saw is switched off, and the keeper is restarted. The board says `idle`, and the duct isn't cleared.
- **A restart forgets a fan's rest.** A fan with one start an hour tripped, the keeper was restarted, and the fan's two starts were 11 s apart.
- **A machine that keeps restarting within its clearing time beats a hold.** With a patience of 3 s, the planer waited for all of the 30 s that the saw did so.

### What else was tried, with no bug found
- On the built program: a controller that's slow, late, gives 500s or cuts its reply short; a kill and restart while busy; a URL with a path and a query; odd names; a plant file that's cut short or has a byte-order mark; huge times; and a board that's a link, a link to the plant file, a folder or a named pipe.
- On the same modules, through a scratch caller with its own clock: 70,000 random days in plants of up to seven gates and four fans, with marks, gaps, holds, and slow, dead, jammed and forced parts. They looked for panics, parts that never settle, false faults, needless waits and marked gates left open.
- Through that caller, 30 plants of 500 machines. The slowest poll took 2.0 s, on a trunk of 500 ducts where no choice of gates fits. That's above README.md's 1.5 s, and under the 2.5 s at which clearing never ends.

## 2027-01-07, at 9b807ca: a second look
This one looked at busy plants with slow gates, a keeper that gets control back, and the process's surroundings. The code hasn't changed, so the bugs above stand too.

Cases were seen on the built program, in real time, against demo/controller.py's factory, unless they name the scratch caller. There's one duct, with a minimum of 1000. Machines draw 1000 and clear in 2 s, and the other times are the defaults. *Slow gates* take 5 s to move, which is half of what `gate_seconds` allows.

### Bugs
**1. An idle, marked machine's gate stays open for minutes while other machines are being switched on.**
- Input: slow gates, one fan (100000), a marked sander, and `m1` to `m40`. The sander and `m1` are cleared. Switch the sander off, and the rest on, one every 4 s. Nothing fails.
- Right answer: its gate is ordered closed once it's `idle`, as the ticket says, and as happens if nobody else starts. README.md only has it wait for gates "that take its place", and here every machine meets the minimum alone.
- What it did: the hood drew for **155 s after the board said `idle`**, until `m40`'s gate had opened.
- It doesn't take a regular beat. Through the scratch caller, with slow gates and machines that run for about a minute in six at random, the longest in an hour was 22 s with 60 machines, 120 s with 200, and 266 s with 500.

**2. A keeper that gets control back marks a sound fan as failed, stops it, and leaves it resting for its whole gap.**
- Input: a minimum of 800, a saw, and one fan (2000, 30 starts an hour) that takes 10 s to start. Keeper A has cleared the saw, and B stands by. Cut A off for 8 s, so that they change places. Switch the saw off, and let the fan stop. Switch it on again, and send B SIGTERM 1 s after it orders the fan on.
- Right answer: A lets the fan reach speed, and clears the saw about 9 s later. The fan was 6 s into the 20 s that it's allowed. Rule 10 in NOTES.md says that no machine waits for a resting fan while every part does as it's told.
- What it did: A's first board said `starting (FAILED: won't run)`, and it stopped the fan. The saw **waited 137 s**, and the fan was only restarted when a whole gap had passed. With no `starts_per_hour`, it waited 77 s.

**3. A machine that's too large for the fans, even one that's switched off, keeps others waiting with a false reason.**
- Input: slow gates, a planer (50000), a saw, `m1` to `m30`, a sound fan (40000) and a dead one (60000). `m1` to `m30` are cleared. Switch the planer on for 30 s, and off. Then switch off `m1` to `m29`, one every 4 s, and 5 s into that switch on the saw.
- Right answer: the saw is cleared in 5 s, as it is if the planer was never switched on. The sound fan has 10000 to spare at the least. NOTES.md only has machines wait behind another while a gate closes "to make room" for it, and no closing could make room for the planer on the sound fan.
- What it did: the saw **waited 119 s**, and was told `the fans have too little air to spare` for 114 s of them, until the last gate had closed.
- Through the scratch caller, with 200 machines running at random as in bug 1, gates that take 8 s, fans for them all and no fault, one machine that could never fit raised the median wait **from 8 s to 13 minutes**.

**4. A fan isn't started for two minutes while machines are being switched on, even to replace one that tripped in mid-cut.**
- Input: slow gates, `m1` to `m40`, and two fans (100000 each). `m1` is cleared, and its fan trips. Switch on the others, one every 4 s.
- Right answer: the spare fan starts within a gate's travel. It can supply every gate in the plant, and `m1`'s is open all along. If nobody else starts, `m1` is cleared again in 1.5 s.
- What it did: the spare stayed `stopped`, and **nobody had air for 122 s**, until `m1`'s patience had run out. `m1` was told `the gates and fans are getting ready`.
- It's 122 s from rest too, with no fault, as at the start of a shift. NOTES.md says that all the gates open before a fan starts, but not that the first machine waits for 30 that were switched on after it.

### For the owner to decide
README.md gives the rule behind each of these, but not always what it costs:
- **Overdue machines are let in one at a time, however much air there is.** With slow gates, 30 machines are running on one fan (100000), which trips and is mended 100 s later. The last machine was cleared 146 s after the first, and was told `air is being held for…`. With `"patience_seconds": 9999`, all 30 were cleared together. In a busy plant of 100, holds went on for over six minutes after the mending.
- **The keeper's own choice of an extra gate can keep a machine out for as long as another runs.** Take a minimum of 2000, a saw, a drill (500), an idle planer (3000), two extra gates (500 each) and a fan (4000). The saw gets the planer's gate. The drill was then told `too little air` for all of the three minutes that I watched, though the two need only 2000 with one extra gate.
- **Air is held for a machine whose gate is still stuck.** Take a minimum of 500 and a fan (3000). A planer (2500) is left switched on with its gate stuck shut, and a saw runs. A drill (500) that fits was held back for all of five minutes. The planer's own row blamed the fans, and not its gate.
- **One wrong reading from a sensor stops the plant for a fan's whole gap.** A lone saw's gate reported `moving` for one poll. Its fan (12 starts an hour) was stopped in mid-cut, and the saw and its dust waited 299 s.

README.md doesn't warn of this one:
- **A keeper that gets control back opens the closed gate of a marked machine that was idle.** A is cut off while a marked sander runs. B takes over, clears its ducts when it stops, and closes its gate. When B was stopped a minute later, A opened that gate and started the fan, to clear dust that was gone.

### What else was tried, with no bug found
- Controllers that keep connections alive or drop idle ones, reply with 204, gzip, chunks or no length, add fields, or restart with a revision of 0. Redirected orders, HTML, a repeated key and a name with a line break all gave `out of contact`. So did an HTTP/1.1 controller that hangs up after each reply without saying that it will: it never got any orders.
- `nohup`, SIGSTOP and SIGCONT, closed standard streams, output to a full disk, and SIGTERM with a paused terminal or a full pipe.
- Through a scratch caller of the same modules, with its own clock: 13,500 days without faults and 10,000 mostly with lasting ones, in branching plants of 2 to 40 machines. An exact solver checked for choices of gates that the search missed, needless gates, and machines that sound parts could serve. These days let the plant settle before they judged it, which is why they don't show bugs 1, 3 and 4.
- Through that caller, 18 plants of 500 machines, with up to 500 extra gates, marks, holds and a fan that fails. The slowest poll took 0.4 s.
