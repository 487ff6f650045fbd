#!/usr/bin/env python3
"""Runs the built program with --labels, on a very long script and on awkward outputs."""
import os
import subprocess
from decimal import ROUND_HALF_UP, Decimal

from helpers import contents, pcm16, write_text, write_wav

PROGRAM = os.environ["PROGRAM"]
RATE = 44100
PLAYS = 100_000


def run(*arguments):
    return subprocess.run([PROGRAM, *arguments], capture_output=True)


def render(out, script="short.txt"):
    return run("render", script, out, "--labels").returncode


def seconds(frame):
    return (Decimal(frame) / RATE).quantize(Decimal("0.000001"), ROUND_HALF_UP)


write_wav("tick.wav", pcm16([8000] * 3), rate=RATE)
write_text("short.txt", "1 tick plays tick.wav")

for command in [[], ["render"], ["check"]]:
    assert b"--labels" in run(*command, "--help").stdout

# Every label of a long script is right, in a folder other than the working one.
starts = [37 * n for n in range(PLAYS)]
write_text("long.txt", "".join(f"{start / RATE:.9f} tick plays tick.wav\n" for start in starts))
expected = "".join(f"{seconds(at)}\t{seconds(at + 3)}\ttick: tick.wav\n" for at in starts).encode()
assert run("check", "long.txt", "--labels").stdout == expected
os.mkdir("out")
out = os.path.abspath("out/mix.wav")
for _ in range(2):
    result = run("render", "long.txt", out, "--labels")
    assert result.stderr.endswith(f"out/mix.txt: {PLAYS} labels\n".encode()), result.stderr
    assert contents("out/mix.txt") == expected
assert run("render", "long.txt", "plain.wav").returncode == 0
mix = contents("plain.wav")
assert contents(out) == mix and not os.path.exists("plain.txt")

# Whatever else has the labels' name is kept, and so is the earlier mix.
for make, remove, code in [
    (os.mkdir, os.rmdir, 3),
    (os.mkfifo, os.remove, 3),
    (lambda name: os.symlink("short.txt", name), os.remove, 2),
    (lambda name: os.link("short.txt", name), os.remove, 2),
    (lambda name: os.symlink("plain.wav", name), os.remove, 2),
]:
    make("plain.txt")
    assert render("plain.wav") == code and contents("plain.wav") == mix
    remove("plain.txt")
assert contents("short.txt") == b"1 tick plays tick.wav"

# A mix that can't be written gets no labels, and nor does a link to /dev/null.
os.mkdir("folder.wav")
assert render("folder.wav") == 3 and not os.path.exists("folder.txt")
os.symlink("/dev/null", "null.wav")
assert render("null.wav") == 0 and not os.path.exists("null.txt")

# The mix's name needn't be UTF-8.
assert render(b"caf\xe9.wav") == 0
assert contents(b"caf\xe9.txt") == b"1.000000\t1.000068\ttick: tick.wav\n"
assert not [name for name in os.listdir() + os.listdir("out") if name.endswith("~")]
