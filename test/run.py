#!/usr/bin/env python3
"""Runs the built server on real sockets: many stations at once, junk, a kill, replaced updates, a
moved reports folder, lossy radios, new boards, and the largest update.

The test runner sets PROGRAM and PORT, and starts this in an empty folder.
"""
import contextlib
import csv
import hashlib
import os
import random
import socket
import subprocess
import sys
from concurrent.futures import ThreadPoolExecutor
from pathlib import Path

sys.dont_write_bytecode = True
sys.path.insert(0, str(Path(__file__).resolve().parent.parent / "demo"))
from station import BLOCK, SAVE, SAVE_PER_BLOCK, Station

ADDRESS = ("127.0.0.1", int(os.environ["PORT"]))
COMMAND = [os.environ["PROGRAM"], "--listen", "%s:%d" % ADDRESS, "--stations", "stations",
           "--update", "firmware", "--data", "data", "--reports", "reports"]
LARGEST = 64 << 20
KEYS = {number: os.urandom(32) for number in range(1, 177)}


@contextlib.contextmanager
def server(firmware):
    Path("firmware").write_bytes(firmware)
    process = subprocess.Popen(COMMAND, stdout=subprocess.PIPE)
    try:
        assert process.stdout.readline().startswith(b"listening on")
        yield process
    finally:
        process.kill()
        process.wait()


def write_list():
    Path("stations").write_text("".join(f"{number} {key.hex()}\n" for number, key in KEYS.items()))


def stop(process):
    process.terminate()
    assert process.wait(30) == 0


def station(number, **options):
    """Unless it's told otherwise, one with an even number sends G reports, and an odd one R."""
    options.setdefault("sends_maps", number % 2 == 0)
    return Station(ADDRESS, number, KEYS[number], say=lambda _: None, **options)


def csv_rows(firmware):
    with open(f"reports/{hashlib.sha256(firmware).hexdigest()[:16]}.csv") as file:
        return list(csv.DictReader(file))


def many_stations_and_a_kill():
    firmware = random.Random(1).randbytes(30_000)
    stations = [station(number) for number in range(1, 101)]
    with ThreadPoolExecutor(len(stations)) as pool:
        with server(firmware):
            list(pool.map(Station.step, stations))
        with server(firmware) as process:
            downloads = pool.map(Station.download, stations)
            with socket.socket(socket.AF_INET, socket.SOCK_DGRAM) as stranger:
                for size in [0, 1, 80, 81, 82, 89, 90, 65_507] * 50:
                    kind = b"G" if size in (89, 90) else b"R"
                    stranger.sendto((kind + b"\0\0\0\1" + os.urandom(size))[:size], ADDRESS)
            assert all(data == firmware for data in downloads)
            stop(process)
    *rows, total = csv_rows(firmware)
    assert [row["status"] for row in rows] == ["complete"] * len(stations)
    assert [int(row["restarts"]) for row in rows] == [each.boot - 1 for each in stations]
    assert int(total["wasted_uj"]) > 0 and int(total["unsaved_uj"]) == 0


def update_replaced_and_put_back():
    old, new = (random.Random(seed).randbytes(30_000) for seed in (3, 4))
    roamer = station(102, failure_rate=0)
    with server(old):
        roamer.charge = 480_000
        roamer.step()
    with server(new):
        roamer.charge, roamer.harvest = roamer.capacity, 900
        roamer.step()
    assert len(roamer.unsaved) == 32
    with server(old):
        roamer.charge = roamer.capacity
        assert roamer.download() == old


def updates_replaced_at_random():
    chance = random.Random(5)
    firmwares = [chance.randbytes(size) for size in (700, 12_000, 30_000)]
    stations = [station(number) for number in range(103, 133)]
    for _ in range(12):
        firmware = chance.choice(firmwares)
        with server(firmware):
            for each in stations:
                for _ in range(chance.randint(0, 2)):
                    each.charge = chance.choice([480_000, each.capacity])
                    each.step()
                    held = b"".join(each.saved + each.unsaved)
                    assert firmware.startswith(held), f"station {each.number} holds the wrong bytes"


def reports_folder_moved():
    with server(b"abc") as process:
        Path("reports").rename("moved")
        station(133, failure_rate=0).step()
        stop(process)
    assert {file.name for file in Path("moved").glob("*.csv")} <= set(os.listdir("reports"))
    assert csv_rows(b"abc")[0]["status"] == "downloading"


def lossy_radios_and_a_kill():
    firmware = random.Random(6).randbytes(256 << 10)
    cases = [(0.1, 6_200_000), (0.2, 7_000_000)] * 5
    stations = [station(number, failure_rate=0, sends_maps=True, harvests=[400])
                for number in range(134, 144)]
    with ThreadPoolExecutor(len(stations)) as pool:
        with server(firmware):
            for each, (loss, _) in zip(stations, cases):
                # The server can't count reports from before the first that it hears.
                each.sleep(0)
                each.ask_for_plan()
                each.loss = loss
            list(pool.map(Station.step, stations))
        assert any(each.past_gap for each in stations)
        with server(firmware) as process:
            list(pool.map(receive_all_then_finish, stations))
            stop(process)
    for each, (_, most), row in zip(stations, cases, csv_rows(firmware)[:-1], strict=True):
        assert b"".join(each.saved) == firmware
        assert int(row["spent_uj"]) == each.spent < most


def receive_all_then_finish(each):
    """The last plan isn't lost, since the reports of a station that's done aren't counted."""
    while len(each.saved) < 1024:
        each.step()
    each.loss = 0
    assert each.step()


def stations_that_switch_reports():
    chance = random.Random(7)
    firmware = chance.randbytes(30_000)
    with server(firmware):
        for number in range(144, 156):
            each = station(number, loss=0.3)
            while not each.step():
                each.sends_maps = chance.random() < 0.7
            assert b"".join(each.saved) == firmware


def boards_swapped():
    firmware = random.Random(8).randbytes(30_000)
    numbers = range(157, 177)
    old_keys = [KEYS[number] for number in numbers]
    with ThreadPoolExecutor(len(numbers)) as pool:
        with server(firmware):
            old_boards = [station(number) for number in numbers]
            for each in old_boards:
                each.boot = 40
            list(pool.map(Station.step, old_boards))
        KEYS.update({number: os.urandom(32) for number in numbers})
        write_list()
        with server(firmware) as process:
            downloads = pool.map(Station.download, [station(number) for number in numbers])
            assert all(data == firmware for data in downloads)
            stop(process)
    assert [(int(row["station"]), row["status"]) for row in csv_rows(firmware)[:-1]] == [
        (number, status) for number in numbers for status in ("abandoned", "complete")]
    for file in [*Path("data").iterdir(), *Path("reports").iterdir()]:
        written = file.read_bytes()
        for key in [*old_keys, *KEYS.values()]:
            assert key[:8] not in written and key[:8].hex().encode() not in written


def largest_update():
    firmware = random.Random(2).randbytes(LARGEST)
    with server(firmware) as process:
        assert station(101, capacity=2**32 - 1, failure_rate=0).download() == firmware
        assert station(156, capacity=2**32 - 1, failure_rate=0, loss=0.02).download() == firmware
        stop(process)
    blocks = LARGEST // 256
    for row in csv_rows(firmware)[:2]:
        assert row["saved_blocks"] == str(blocks)
        assert (int(row["useful_uj"]) - blocks * (BLOCK + SAVE_PER_BLOCK)) % SAVE == 0

    Path("firmware").write_bytes(firmware + b"!")
    assert subprocess.run(COMMAND, timeout=30).returncode == 2


write_list()
many_stations_and_a_kill()
updates_replaced_at_random()
update_replaced_and_put_back()
reports_folder_moved()
lossy_radios_and_a_kill()
stations_that_switch_reports()
boards_swapped()
largest_update()
