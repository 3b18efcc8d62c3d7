#!/usr/bin/env python3
# Checks what the built server does when a player loses its link. It needs Linux, and takes five
# minutes. It's in Python for the socket filter that stands in for the lost link.
#
#     stet build && PROGRAM=tmp/main slow/link.py
import ctypes
import os
import socket
import struct
import subprocess
import sys
import time
from concurrent.futures import ThreadPoolExecutor

SO_ATTACH_FILTER, SO_DETACH_FILTER = 26, 27
DROP_EVERY_PACKET = ctypes.create_string_buffer(struct.pack("HBBI", 0x06, 0, 0, 0))  # ret 0


class Client:
    def __init__(self, port):
        self.socket = socket.create_connection(("127.0.0.1", port), timeout=60)
        self.lines = self.socket.makefile("r")

    def send(self, line):
        self.socket.sendall(f"{line}\n".encode())

    def read_line(self):
        return self.lines.readline().rstrip("\n")

    def expect(self, *lines):
        for expected in lines:
            line = self.read_line()
            assert line == expected, f"expected {expected!r}, but got {line!r}"

    def skip_to(self, last):
        while (line := self.read_line()) != last:
            assert line, "it was disconnected"

    def call(self, line, *reply):
        self.send(line)
        self.expect(*reply)

    def lose_link(self):
        time.sleep(0.5)  # What it has sent is acknowledged first.
        program = struct.pack("HP", 1, ctypes.addressof(DROP_EVERY_PACKET))
        self.socket.setsockopt(socket.SOL_SOCKET, SO_ATTACH_FILTER, program)
        self.lost_at = time.monotonic()

    def regain_link(self):
        self.socket.setsockopt(socket.SOL_SOCKET, SO_DETACH_FILTER, 0)


def drummer(port):
    player = Client(port)
    player.call("1 OPEN drums", "1 OK 0")
    player.call("2 SET drums = bd sn", "2 WAIT 0")
    player.call("3 CREDIT drums 1", "3 NOTE drums 0 1/2 bd", "3 NOTE drums 1/2 1/2 sn")
    player.expect("2 OK 0", "3 OK 1")
    return player


def expect_drums_freed(port, player, bar=0):
    other = Client(port)
    while (waited := time.monotonic() - player.lost_at) <= 150:
        other.send("6 OPEN drums")
        reply = other.read_line()
        if reply == f"6 OK {bar}":
            return f"freed after {waited:.0f} s"
        assert reply == "6 ERR already-open drums has a player", reply
        time.sleep(1)

    raise AssertionError("the drums were still open after 150 s")


def lost_with_notes_owed(port):
    player = drummer(port)
    player.lose_link()
    player.send("7 CREDIT drums 1/4")
    return expect_drums_freed(port, player)


def lost_with_nothing_owed(port):
    player = drummer(port)
    player.lose_link()
    return expect_drums_freed(port, player)


# The answer may fall due at any time, even just as the server is about to give up on the player.
def lost_with_an_answer_owed(port, due_after):
    player, bassist = drummer(port), Client(port)
    bassist.call("1 OPEN bass 0", "1 OK 0")
    player.call("4 SET bass = c2", "4 WAIT 0")
    player.lose_link()
    time.sleep(due_after)
    bassist.call("2 CREDIT bass 1", "2 NOTE bass 0 1 c2", "2 OK 1")
    return expect_drums_freed(port, player, bar=1)


# The notes may fit in the player's buffer, or only in the server's, or in neither.
def lost_behind_with_reading(port, bars):
    player = drummer(port)
    player.call("4 SET drums = hh*512", "4 WAIT 1")
    player.send(f"5 CREDIT drums {bars}")
    player.lose_link()
    return expect_drums_freed(port, player)


def lost_and_still_sending(port, text):
    player = drummer(port)
    player.lose_link()
    for _ in range(40):
        player.socket.sendall(text.encode())
        time.sleep(1)

    return expect_drums_freed(port, player)


# These calls take minutes to work through, and their replies are too short to fill a buffer.
def lost_with_silent_credit_to_spend(port):
    player = drummer(port)
    player.call("4 SET drums = ~(4999,9999)", "4 WAIT 1")
    player.send("\n".join(["5 CREDIT drums 1024"] * 5000))
    player.lose_link()
    return expect_drums_freed(port, player)


# The link may go at any point between two of the server's checks on a silent player.
def back_after_20_s(port, silent_for, line):
    player = drummer(port)
    time.sleep(silent_for)
    player.lose_link()
    if line is not None:
        player.send(line)
    time.sleep(20)
    player.regain_link()
    time.sleep(150)
    player.send("5 CREDIT drums 1/2")
    if line:
        player.expect("4 OK 1")
    player.expect("5 NOTE drums 1 1/2 bd", "5 OK 3/2")


# A player that grants far ahead and reads as it plays is always owed something, over a good link.
def reading_as_it_plays(port):
    player = drummer(port)
    player.call("4 SET drums = hh*512", "4 WAIT 1")
    player.send("5 CREDIT drums 1024")
    for _ in range(200):
        player.lines.read(7000)
        time.sleep(1)

    player.skip_to("5 OK 1025")


def not_reading_for_under_a_minute(port):
    player = drummer(port)
    player.call("\n4 SET drums = hh*512", "4 WAIT 1")
    player.send("5 CREDIT drums 1024")
    time.sleep(55)
    player.skip_to("5 OK 1025")


def back_after_20_s_and_silent_for_5_minutes(port):
    player, bassist, performer = Client(port), Client(port), Client(port)
    player.call("1 OPEN drums 0", "1 OK 0")
    bassist.call("2 OPEN bass 0", "2 OK 0")
    performer.call("3 SET drums = bd; bass = c2", "3 WAIT 0")
    player.lose_link()
    player.send("4 CREDIT drums 1")
    time.sleep(20)
    player.regain_link()
    player.expect("4 NOTE drums 0 1 bd", "4 OK 1")
    time.sleep(280)
    bassist.call("5 CREDIT bass 1", "5 NOTE bass 0 1 c2", "5 OK 1")


CASES = [
    (lost_with_notes_owed,),
    (lost_with_nothing_owed,),
    *[(lost_with_an_answer_owed, due_after) for due_after in range(0, 140, 7)],
    *[(lost_behind_with_reading, bars) for bars in (1, 8, 12, 16, 24, 32, 64, 1024)],
    (lost_with_silent_credit_to_spend,),
    *[(lost_and_still_sending, text) for text in ("7 CREDIT drums 1\n", "\n", "x")],
    *[
        (back_after_20_s, silent_for, line)
        for silent_for in range(0, 70, 7)
        for line in (None, "", "4 CREDIT drums 0")
    ],
    (reading_as_it_plays,),
    (not_reading_for_under_a_minute,),
    (back_after_20_s_and_silent_for_5_minutes,),
]


# Each case has a server of its own, so they can all run at once. Returns whether it passed.
def run(case):
    check, *arguments = case
    name = " ".join([check.__name__, *map(repr, arguments)])
    command = [os.environ["PROGRAM"], "--listen", "127.0.0.1:0"]
    with subprocess.Popen(command, stdout=subprocess.PIPE, stderr=subprocess.DEVNULL) as server:
        try:
            port = int(server.stdout.readline().rsplit(b":", 1)[1])
            sys.stdout.write(f"{name}: {check(port, *arguments) or 'ok'}\n")
            return True
        except (AssertionError, OSError) as failure:
            sys.stdout.write(f"{name}: FAILED: {failure}\n")
            return False
        finally:
            server.kill()


with ThreadPoolExecutor(len(CASES)) as pool:
    sys.exit(0 if all(list(pool.map(run, CASES))) else 1)
