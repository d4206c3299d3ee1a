#!/usr/bin/env python3
"""Runs the built server on real sockets: many stations at once, junk, a kill, replaced updates, a
moved reports folder, and the largest update.

The test runner sets PROGRAM and PORT, and starts this in an empty folder.
"""
import contextlib
import csv
import hashlib
import os
import random
import socket
import subprocess
import sys
from concurrent.futures import ThreadPoolExecutor
from pathlib import Path

sys.dont_write_bytecode = True
sys.path.insert(0, str(Path(__file__).resolve().parent.parent / "demo"))
from station import BLOCK, SAVE, SAVE_PER_BLOCK, Station

ADDRESS = ("127.0.0.1", int(os.environ["PORT"]))
COMMAND = [os.environ["PROGRAM"], "--listen", "%s:%d" % ADDRESS, "--stations", "stations",
           "--update", "firmware", "--data", "data", "--reports", "reports"]
LARGEST = 64 << 20
KEYS = {number: os.urandom(32) for number in range(1, 134)}


@contextlib.contextmanager
def server(firmware):
    Path("firmware").write_bytes(firmware)
    process = subprocess.Popen(COMMAND, stdout=subprocess.PIPE)
    try:
        assert process.stdout.readline().startswith(b"listening on")
        yield process
    finally:
        process.kill()
        process.wait()


def stop(process):
    process.terminate()
    assert process.wait(30) == 0


def station(number, **options):
    return Station(ADDRESS, number, KEYS[number], say=lambda _: None, **options)


def energy_report(firmware):
    with open(f"reports/{hashlib.sha256(firmware).hexdigest()[:16]}.csv") as file:
        return list(csv.DictReader(file))


def many_stations_and_a_kill():
    firmware = random.Random(1).randbytes(30_000)
    stations = [station(number) for number in range(1, 101)]
    with ThreadPoolExecutor(len(stations)) as pool:
        with server(firmware):
            list(pool.map(Station.step, stations))
        with server(firmware) as process:
            downloads = pool.map(Station.download, stations)
            with socket.socket(socket.AF_INET, socket.SOCK_DGRAM) as stranger:
                for size in [0, 1, 80, 81, 82, 65_507] * 50:
                    stranger.sendto((b"R\0\0\0\1" + os.urandom(size))[:size], ADDRESS)
            assert all(data == firmware for data in downloads)
            stop(process)
    *rows, total = energy_report(firmware)
    assert [row["status"] for row in rows] == ["complete"] * len(stations)
    assert [int(row["restarts"]) for row in rows] == [each.boot - 1 for each in stations]
    assert int(total["wasted_uj"]) > 0 and int(total["unsaved_uj"]) == 0


def update_replaced_and_put_back():
    old, new = (random.Random(seed).randbytes(30_000) for seed in (3, 4))
    roamer = station(102, failure_rate=0)
    with server(old):
        roamer.charge = 480_000
        roamer.step()
    with server(new):
        roamer.charge, roamer.harvest = roamer.capacity, 900
        roamer.step()
    assert len(roamer.unsaved) == 32
    with server(old):
        roamer.charge = roamer.capacity
        assert roamer.download() == old


def updates_replaced_at_random():
    chance = random.Random(5)
    firmwares = [chance.randbytes(size) for size in (700, 12_000, 30_000)]
    stations = [station(number) for number in range(103, 133)]
    for _ in range(12):
        firmware = chance.choice(firmwares)
        with server(firmware):
            for each in stations:
                for _ in range(chance.randint(0, 2)):
                    each.charge = chance.choice([480_000, each.capacity])
                    each.step()
                    held = b"".join(each.saved + each.unsaved)
                    assert firmware.startswith(held), f"station {each.number} holds the wrong bytes"


def reports_folder_moved():
    with server(b"abc") as process:
        Path("reports").rename("moved")
        station(133, failure_rate=0).step()
        stop(process)
    assert {file.name for file in Path("moved").glob("*.csv")} <= set(os.listdir("reports"))
    assert energy_report(b"abc")[0]["status"] == "downloading"


def largest_update():
    firmware = random.Random(2).randbytes(LARGEST)
    with server(firmware) as process:
        assert station(101, capacity=2**32 - 1, failure_rate=0).download() == firmware
        stop(process)
    blocks = LARGEST // 256
    row = energy_report(firmware)[0]
    assert row["saved_blocks"] == str(blocks)
    assert (int(row["useful_uj"]) - blocks * (BLOCK + SAVE_PER_BLOCK)) % SAVE == 0

    Path("firmware").write_bytes(firmware + b"!")
    assert subprocess.run(COMMAND, timeout=30).returncode == 2


Path("stations").write_text("".join(f"{number} {key.hex()}\n" for number, key in KEYS.items()))
many_stations_and_a_kill()
updates_replaced_at_random()
update_replaced_and_put_back()
reports_folder_moved()
largest_update()
