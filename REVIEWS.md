# Reviews

## 2027-01-07, at 8b57d9f
Every case below was seen on the built program, in real time, against demo/controller.py's factory. Unless a case says otherwise, there's one duct, and machines clear in 2 s.

### Bugs
**1. With no fault, a fan is started and stopped once a second, for the whole of another fan's gap.**

    {"ducts": [{"name": "main", "into": "fans", "min_flow": 1000}],
     "machines": [{"name": "saw", "duct": "main", "flow": 2200, "clear_seconds": 2},
                  {"name": "planer", "duct": "main", "flow": 1800, "clear_seconds": 2}],
     "fans": [{"name": "small", "capacity": 1900, "starts_per_hour": 12},
              {"name": "medium", "capacity": 2700},
              {"name": "large", "capacity": 3300}]}

- Input: type `saw`, and 5 s later `planer`. Then touch nothing.
- Right answer: the fans settle, and `large` is started once at most. The work doesn't change, README.md says that no fan is started while the running ones will do except to change down, and starting a motor like this could burn it out. With no `starts_per_hour` in the file, `large` is started once.
- What it did: `large` was ordered on and off at alternate polls, **298 starts in five minutes**, until `small`'s gap had passed. The board flips between `starting` and `stopping`, and shows no fault. Both machines stay cleared.
- `"change_down_seconds": 20` only puts it off for 20 s.
- It also happens when work drops. Take fans `a` (2000, 30 starts an hour), `b` (2000) and `large` (5000). Switch on machines of 1500, 1500 and 5000, and 6 s later switch off the last. `large` got 113 starts in two minutes.
- It came up with no fault on 575 of 40,000 random days, run through the scratch caller below. All of those had three or four fans, some with `starts_per_hour` and some without.

**2. A failed fan that comes up to speed by itself just after a retry has no mark for 19 s.** This is minor, and the last ticket's closing note mentioned it.
- Input: a minimum of 800, a saw (1000), fans `a` (1500) and `b` (3000), and `"retry_seconds": 15`. The controller holds `a` at `moving`, so it's marked `won't run`. The saw is on for the first 25 s. At 38 s, `a` reports `on`, though it's ordered off.
- Right answer: `FAILED: won't stop` at the next poll. NOTES.md says that a fan that leaves its position by itself has failed at once.
- What it did: it showed a plain `stopping` for 19 s, while the fan was at full speed. A gate stayed open for it.

### For the owner to decide
README.md doesn't warn of these three:
- **A sound fan starts with every machine off.** A saw (3500) needs both `small` (1500, 60 starts an hour) and `large` (3000). `large` fails, and the saw is switched off. Every retry for the saw's dust, about 80 s apart, starts `small` too, which then runs for its gap. The lock-out warning only speaks of restarting failed fans.
- **A gate that's stuck open can cost a sound fan about 100 starts an hour.** Take a minimum of 2500, a saw (1200), extra gates of 1600, 800 and 600, and two fans of 3900. With the 800 gate stuck open and the saw running, each retry changes the gates and changes them back, and starts the second fan both times.
- **A machine that starts again on a running-on fan's gates isn't always "cleared at once".** A saw (1000) and a planer (2500) stop, the large fan stops, and the small one (1500) runs on with both gates open. The saw then waits for the planer's gate to close.

README.md or NOTES.md names these, and each could hurt:
- **A marked hood draws while the board says `idle`.** In the ticket's third plant, the saw is waiting. Switching the sander on for 1 s, without its ever being cleared, lets the saw in, and the sander's gate then stays open for as long as the saw runs. A lone marked sander's also stays open while its fan runs on.
- **A marked hood starts to draw long after its machine was switched off.** In that plant, with both machines marked, the sander is switched on, is refused, and is switched off. Its gate opens when the saw is next switched on, however much later, when someone may be setting up.
- **A restart forgets dust.** The only fan fails in mid-cut, the saw is switched off, and the keeper is restarted. The board says `idle`, and the duct isn't cleared.
- **A restart forgets a fan's rest.** A fan with one start an hour tripped, the keeper was restarted, and the fan's two starts were 11 s apart.
- **A machine that keeps restarting within its clearing time beats a hold.** With a patience of 3 s, the planer waited for all of the 30 s that the saw did so.

### What else was tried, with no bug found
- On the built program: a controller that's slow, late, gives 500s or cuts its reply short; a kill and restart while busy; a URL with a path and a query; odd names; a plant file that's cut short or has a byte-order mark; huge times; and a board that's a link, a link to the plant file, a folder or a named pipe.
- On the same modules, through a scratch caller with its own clock: 70,000 random days in plants of up to seven gates and four fans, with marks, gaps, holds, and slow, dead, jammed and forced parts. They looked for panics, parts that never settle, false faults, needless waits and marked gates left open.
- Through that caller, 30 plants of 500 machines. The slowest poll took 2.0 s, on a trunk of 500 ducts where no choice of gates fits. That's above README.md's 1.5 s, and under the 2.5 s at which clearing never ends.
