#!/usr/bin/env python3
# Runs the built program, $PROGRAM, against the demo's controller, over a real socket and in real
# time. It starts in an empty folder.
import contextlib
import json
import os
import pathlib
import pty
import random
import signal
import subprocess
import sys
import termios
import time

demo = pathlib.Path(__file__).resolve().parent.parent / "demo"
sys.path.insert(0, str(demo))
sys.dont_write_bytecode = True
import controller


@contextlib.contextmanager
def keeper_of(plant, port, board_file="board.txt", stdout=subprocess.PIPE, stderr=None):
    pathlib.Path("plant.json").write_text(json.dumps(plant))
    factory = controller.Factory(plant)
    controller.serve(factory, port)
    arguments = ["plant.json", "--controller", f"http://127.0.0.1:{port}", "--board", board_file]
    keeper = subprocess.Popen([os.environ["PROGRAM"], *arguments], stdout=stdout, stderr=stderr, text=True)
    try:
        yield factory, keeper
    finally:
        keeper.kill()
        keeper.wait()


def wait_for(what, test):
    deadline = time.monotonic() + 30
    while not test():
        assert time.monotonic() < deadline, f"still not true: {what}\n{board()[:2000]}"
        time.sleep(0.05)


def board():
    path = pathlib.Path("board.txt")
    return path.read_text() if path.exists() else ""


def a_fan_fails_and_the_keeper_is_stopped(port):
    with keeper_of(json.loads((demo / "plant.json").read_text()), port) as (factory, keeper):
        factory.command("saw")
        factory.command("planer")
        wait_for("both are cleared", lambda: factory.cleared() == ["saw", "planer"])

        factory.command("break large")
        wait_for("the saw goes on alone", lambda: factory.cleared() == ["saw"])
        wait_for("the planer is told why", lambda: "planer  must wait: the fans have too little" in board())

        keeper.send_signal(signal.SIGTERM)
        assert keeper.wait(10) == -signal.SIGTERM
        assert factory.cleared() == [] and factory.fans["small"].ordered_on
        assert "fan large: stopped (FAILED: won't run)" in keeper.stdout.read()


def the_board_fails_while_the_terminal_is_paused(port):
    ours, terminal = pty.openpty()
    termios.tcflow(terminal, termios.TCOOFF)  # As Ctrl-S does.
    plant = json.loads((demo / "plant.json").read_text())
    with keeper_of(plant, port, "missing/board.txt", terminal, terminal) as (factory, _):
        factory.command("saw")
        wait_for("the saw is cleared", lambda: factory.cleared() == ["saw"])

        termios.tcflow(terminal, termios.TCOON)
        os.set_blocking(ours, False)
        shown = bytearray()

        def has_shown_the_failure():
            with contextlib.suppress(BlockingIOError):
                shown.extend(os.read(ours, 4096))
            return b"can't save the board" in shown

        wait_for("the failure is shown", has_shown_the_failure)


def a_fan_runs_on_for_its_gap(port):
    plant = json.loads((demo / "plant.json").read_text())
    plant["machines"][0]["clear_seconds"] = 1
    plant["fans"][0]["starts_per_hour"] = 240
    with keeper_of(plant, port) as (factory, _):
        factory.command("saw")
        switched_on = time.monotonic()
        wait_for("the saw is cleared", lambda: factory.cleared() == ["saw"])
        factory.command("saw")
        wait_for("the fan runs on", lambda: "running on" in board())
        wait_for("the fan is ordered off", lambda: not factory.fans["small"].ordered_on)
        assert time.monotonic() - switched_on >= 15
        wait_for("the gate closes", lambda: factory.gates["saw"].position() == "off")


def large_plant():
    """500 machines on 50 branches along one trunk, with fans for 200 of them."""
    rng = random.Random(1)
    plant = {"ducts": [], "machines": [], "extra_gates": []}
    for b in range(50):
        into = f"trunk-{b - 1}" if b else "fans"
        plant["ducts"].append({"name": f"trunk-{b}", "into": into, "min_flow": 3000 * (50 - b)})
        plant["ducts"].append({"name": f"branch-{b}", "into": f"trunk-{b}", "min_flow": 5000})
        plant["extra_gates"].append({"name": f"end-{b}", "duct": f"branch-{b}", "flow": 1500})
        for m in range(10):
            name, flow = f"machine-{b}-{m}", rng.randrange(500, 2500)
            plant["ducts"].append({"name": name, "into": f"branch-{b}", "min_flow": flow - 100})
            plant["machines"].append({"name": name, "duct": name, "flow": flow, "clear_seconds": 1})
    plant["fans"] = [{"name": f"fan-{f}", "capacity": 20000} for f in range(20)]
    plant["patience_seconds"] = 1  # So that every waiting machine is considered for a hold.
    return plant


def check_flows(plant, factory):
    """The fans are all but fully used, and each cleared machine's ducts meet their minimums."""
    ducts = {duct["name"]: duct for duct in plant["ducts"]}

    def path(gate):
        name = gate["duct"]
        while name != "fans":
            yield name
            name = ducts[name]["into"]

    state, flows = factory.state(), dict.fromkeys(ducts, 0)
    for gate in plant["machines"] + plant["extra_gates"]:
        if state["gates"][gate["name"]]["position"] == "on":
            for name in path(gate):
                flows[name] += gate["flow"]

    supply = sum(fan["capacity"] for fan in plant["fans"] if state["fans"][fan["name"]]["position"] == "on")
    assert 396000 <= flows["trunk-0"] <= supply
    cleared = factory.cleared()
    for machine in plant["machines"]:
        if machine["name"] in cleared:
            assert all(flows[name] >= ducts[name]["min_flow"] for name in path(machine))


def a_large_plant_runs_while_nobody_reads_the_output(port, has_gaps):
    plant = large_plant()
    if has_gaps:
        plant["change_down_seconds"] = 30
        for fan in plant["fans"]:
            fan["starts_per_hour"] = 1
    with keeper_of(plant, port) as (factory, _):
        for machine in plant["machines"]:
            factory.command(machine["name"])
        wait_for("the first 20 branches are cleared", lambda: len(factory.cleared()) == 200)
        check_flows(plant, factory)

        # The pipe has filled by now, and the polls have to go on regardless.
        revision, started = factory.revision, time.monotonic()
        wait_for("five more polls", lambda: factory.revision >= revision + 5)
        print(f"{len(factory.cleared())} cleared, {(time.monotonic() - started) / 5:.2f} s a poll")

        for machine in plant["machines"]:
            factory.command(machine["name"])
        wait_for("nobody is cleared", lambda: factory.cleared() == [])


def marked_gates_close_in_a_large_plant(port):
    plant = large_plant()
    for machine in plant["machines"]:
        machine["shut_when_idle"] = True
    last, *others = plant["machines"][300:]
    with keeper_of(plant, port) as (factory, _):
        for machine in [last, *others]:
            factory.command(machine["name"])
        wait_for("the far 20 branches are cleared", lambda: len(factory.cleared()) == 200)

        # The extra gates only draw half of what the trunk needs.
        shortfall = plant["ducts"][0]["min_flow"] - sum(gate["flow"] for gate in [last, *plant["extra_gates"]])

        def is_just_enough_open():
            assert last["name"] in factory.cleared()
            gates = factory.state()["gates"]
            flows = [machine["flow"] for machine in others if gates[machine["name"]]["position"] != "off"]
            return sum(flows) - min(flows) < shortfall <= sum(flows)

        for machine in others:
            factory.command(machine["name"])
        wait_for("only the idle gates that the last machine needs are open", is_just_enough_open)

        factory.command(last["name"])
        wait_for("every gate closes", lambda: all(gate.position() == "off" for gate in factory.gates.values()))


first_port = int(os.environ["PORT"])
a_fan_fails_and_the_keeper_is_stopped(first_port)
a_large_plant_runs_while_nobody_reads_the_output(first_port + 1, has_gaps=False)
the_board_fails_while_the_terminal_is_paused(first_port + 2)
a_fan_runs_on_for_its_gap(first_port + 3)
a_large_plant_runs_while_nobody_reads_the_output(first_port + 4, has_gaps=True)
marked_gates_close_in_a_large_plant(first_port + 5)
