#!/usr/bin/env python3
"""A pretend station, written from PROTOCOL.md. Its energy is simulated, so its sleeps take no time.

usage: station.py HOST:PORT NUMBER KEY
"""
import hashlib
import hmac
import random
import socket
import struct
import sys

# In microjoules.
RESERVE, CAPACITY = 400_000, 600_000
BLOCK, SAVE, SAVE_PER_BLOCK, REPORT = 4_000, 20_000, 500, 3_000
BUFFER = 64
REST, SAVE_NOW, DONE = range(3)


class Station:
    def __init__(self, address, number, key, capacity=CAPACITY, failure_rate=0.02, say=print):
        self.socket = socket.socket(socket.AF_INET, socket.SOCK_DGRAM)
        self.socket.connect(address)
        self.socket.settimeout(1)
        self.number, self.key, self.say = number, key, say
        self.capacity, self.failure_rate = capacity, failure_rate
        self.weather = random.Random(number)
        self.charge, self.harvest = capacity, 0
        self.boot, self.saved_update, self.saved = 0, 0, []  # permanent memory
        self.start()

    def start(self):
        self.boot += 1
        self.sequence, self.followed, self.update, self.unsaved = 0, 0, self.saved_update, []

    def spend(self, amount):
        self.charge -= amount
        assert self.charge >= RESERVE, "the snow measurement's reserve was spent"

    def sleep(self, seconds):
        self.harvest = self.weather.choice([0, 100, 400, 900])
        self.charge = min(self.capacity, self.charge + self.harvest * seconds)

    def tag(self, message):
        return hmac.digest(self.key, message, "sha256")[:16]

    def stamp(self):
        return struct.pack(">III", self.number, self.boot, self.sequence)

    def report(self):
        while self.charge < RESERVE + REPORT:
            self.sleep(600)
        self.spend(REPORT)
        self.sequence += 1
        message = b"R" + self.stamp() + struct.pack(
            ">IQIHH8I", self.followed, self.update, len(self.saved), len(self.unsaved), BUFFER,
            self.charge, RESERVE, self.capacity, self.harvest, BLOCK, SAVE, SAVE_PER_BLOCK, REPORT)
        self.socket.send(message + self.tag(message))

    def receive(self, kind):
        """The body of the next datagram of this kind that answers the latest report, or None."""
        while True:
            try:
                datagram = self.socket.recv(512)
            except TimeoutError:
                return None
            message, tag = datagram[:-16], datagram[-16:]
            if hmac.compare_digest(tag, self.tag(message)) and message[:13] == kind + self.stamp():
                return message[13:]

    def follow(self, update, first, count, ending, sleep):
        if update != self.update:
            self.saved_update, self.saved = 0, []
        self.followed, self.update = self.sequence, update
        del self.unsaved[first - len(self.saved):]
        is_listening = True
        for _ in range(count):
            if self.weather.random() < self.failure_rate:
                self.say(f"  the power fails, and {len(self.unsaved)} unsaved blocks are lost")
                return self.start()
            self.spend(BLOCK)
            body = self.receive(b"B") if is_listening else None
            is_listening = body is not None
            if body and int.from_bytes(body[:4], "big") == len(self.saved) + len(self.unsaved):
                self.unsaved.append(body[4:])
        if ending == SAVE_NOW and self.unsaved:
            self.spend(SAVE + SAVE_PER_BLOCK * len(self.unsaved))
            self.saved += self.unsaved
            self.saved_update, self.unsaved = update, []
        self.sleep(sleep)

    def step(self):
        """Reports and follows the plan. Returns True once the update is whole."""
        for _ in range(10):
            self.report()
            if plan := self.receive(b"P"):
                break
        else:
            raise TimeoutError("the server doesn't answer")
        update, size, first, count, ending, sleep = struct.unpack(">QIIBBI", plan)
        if ending == DONE:
            data = b"".join(self.saved)
            assert len(data) == size and hashlib.sha256(data).digest()[:8] == plan[:8]
            self.say(f"done: {size} bytes, and the hash is right")
            return True
        self.say(f"{self.charge // 1000} mJ: receive {count} from block {first}, "
                 f"{'save, ' if ending == SAVE_NOW else ''}sleep {sleep} s")
        self.follow(update, first, count, ending, sleep)
        return False

    def download(self):
        while not self.step():
            pass
        return b"".join(self.saved)


if __name__ == "__main__":
    if len(sys.argv) != 4:
        sys.exit(__doc__)
    host, port = sys.argv[1].rsplit(":", 1)
    Station((host, int(port)), int(sys.argv[2]), bytes.fromhex(sys.argv[3])).download()
