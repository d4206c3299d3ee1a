#!/usr/bin/env python3
"""A pretend station, written from PROTOCOL.md. Its energy is simulated, so its sleeps take no time.
"""
import argparse
import hashlib
import hmac
import random
import socket
import struct

# In microjoules.
RESERVE, CAPACITY = 400_000, 600_000
BLOCK, SAVE, SAVE_PER_BLOCK, REPORT = 4_000, 20_000, 500, 3_000
BUFFER = 64
REST, SAVE_NOW, DONE = range(3)


class Station:
    def __init__(self, address, number, key, capacity=CAPACITY, failure_rate=0.02, loss=0,
                 sends_maps=True, harvests=(0, 100, 400, 900), say=print):
        self.socket = socket.socket(socket.AF_INET, socket.SOCK_DGRAM)
        self.socket.connect(address)
        self.socket.settimeout(1)
        self.number, self.key, self.say = number, key, say
        self.capacity, self.failure_rate = capacity, failure_rate
        self.loss, self.sends_maps, self.harvests = loss, sends_maps, harvests
        self.weather, self.static = random.Random(number), random.Random(f"static {number}")
        self.charge, self.harvest, self.spent = capacity, 0, 0
        self.boot, self.saved_update, self.saved = 0, 0, []  # permanent memory
        self.start()

    def start(self):
        self.boot += 1
        self.sequence, self.followed, self.update, self.unsaved = 0, 0, self.saved_update, []
        self.past_gap = {}  # the other blocks in working memory, by position

    def first_gap(self):
        return len(self.saved) + len(self.unsaved)

    def is_lost(self):
        return self.static.random() < self.loss

    def spend(self, amount):
        self.spent += amount
        self.charge -= amount
        assert self.charge >= RESERVE, "the snow measurement's reserve was spent"

    def sleep(self, seconds):
        self.harvest = self.weather.choice(self.harvests)
        self.charge = min(self.capacity, self.charge + self.harvest * seconds)

    def tag(self, message):
        return hmac.digest(self.key, message, "sha256")[:16]

    def stamp(self):
        return struct.pack(">III", self.number, self.boot, self.sequence)

    def report(self):
        """Returns False if the pretend radio lost it, so that there's no need to wait."""
        while self.charge < RESERVE + REPORT:
            self.sleep(600)
        self.spend(REPORT)
        self.sequence += 1
        message = (b"G" if self.sends_maps else b"R") + self.stamp() + struct.pack(
            ">IQIHH8I", self.followed, self.update, len(self.saved), len(self.unsaved), BUFFER,
            self.charge, RESERVE, self.capacity, self.harvest, BLOCK, SAVE, SAVE_PER_BLOCK, REPORT)
        if self.sends_maps:
            message += struct.pack(">Q", sum(1 << (at - self.first_gap()) for at in self.past_gap))
        else:
            self.past_gap = {}
        if self.is_lost():
            return False
        self.socket.send(message + self.tag(message))
        return True

    def receive(self, kind):
        """The body of the next datagram of this kind that answers the latest report, or None."""
        while True:
            try:
                datagram = self.socket.recv(512)
            except TimeoutError:
                return None
            message, tag = datagram[:-16], datagram[-16:]
            if hmac.compare_digest(tag, self.tag(message)) and message[:13] == kind + self.stamp():
                return message[13:]

    def keep(self, position, data):
        self.past_gap[position] = data
        while self.first_gap() in self.past_gap:
            self.unsaved.append(self.past_gap.pop(self.first_gap()))

    def follow(self, update, first, count, ending, sleep, kept):
        if update != self.update:
            self.saved_update, self.saved = 0, []
        self.followed, self.update = self.sequence, update
        del self.unsaved[first - len(self.saved):]
        self.past_gap = {at: self.past_gap[at] for at in kept}
        is_listening = True
        for _ in range(count):
            if self.weather.random() < self.failure_rate:
                held = len(self.unsaved) + len(self.past_gap)
                self.say(f"  the power fails, and {held} unsaved blocks are lost")
                return self.start()
            self.spend(BLOCK)
            body = self.receive(b"B") if is_listening else None
            is_listening = body is not None
            if body and not self.is_lost():
                position = int.from_bytes(body[:4], "big")
                if position >= self.first_gap():
                    self.keep(position, body[4:])
        if ending == SAVE_NOW and self.unsaved:
            self.spend(SAVE + SAVE_PER_BLOCK * len(self.unsaved))
            self.saved += self.unsaved
            self.saved_update, self.unsaved = update, []
        self.sleep(sleep)

    def ask_for_plan(self):
        timeouts = 0
        while timeouts < 10:
            if self.report():
                plan = self.receive(b"Q" if self.sends_maps else b"P")
                if plan is None:
                    timeouts += 1
                elif not self.is_lost():
                    return plan
            self.sleep(60)
        raise TimeoutError("the server doesn't answer")

    def step(self):
        """Reports and follows the plan. Returns True once the update is whole."""
        plan = self.ask_for_plan()
        update, size, first, count, ending, sleep = struct.unpack(">QIIBBI", plan[:22])
        bits = int.from_bytes(plan[22:], "big")
        kept = [first + i for i in range(64) if bits >> i & 1]
        if ending == DONE:
            data = b"".join(self.saved)
            assert len(data) == size and hashlib.sha256(data).digest()[:8] == plan[:8]
            self.say(f"done: {size} bytes for {self.spent // 1000} mJ, and the hash is right")
            return True
        self.say(f"{self.charge // 1000} mJ: receive {count} from block {first}, "
                 f"{f'keep {len(kept)} past the gap, ' if kept else ''}"
                 f"{'save, ' if ending == SAVE_NOW else ''}sleep {sleep} s")
        self.follow(update, first, count, ending, sleep, kept)
        return False

    def download(self):
        while not self.step():
            pass
        return b"".join(self.saved)


if __name__ == "__main__":
    parser = argparse.ArgumentParser(description=__doc__)
    parser.add_argument("address", metavar="HOST:PORT")
    parser.add_argument("number", metavar="NUMBER", type=int)
    parser.add_argument("key", metavar="KEY", type=bytes.fromhex)
    parser.add_argument("--loss", metavar="PERCENT", type=float, default=0,
                        help="how many datagrams in a hundred its radio loses")
    parser.add_argument("--no-maps", action="store_true", help="send R reports, and not G")
    options = parser.parse_args()
    if not 0 <= options.loss < 100:
        parser.error("--loss must be at least 0 and under 100")
    host, port = options.address.rsplit(":", 1)
    Station((host, int(port)), options.number, options.key, loss=options.loss / 100,
            sends_maps=not options.no_maps).download()
