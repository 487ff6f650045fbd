#!/usr/bin/env python3
"""Sends real signals to the built program, partway through renders that take seconds."""
import os
import random
import signal
import subprocess
import time

from helpers import RATE, contents, pcm16, write_text, write_wav

PROGRAM = os.environ["PROGRAM"]
SIGNALS = [signal.SIGINT, signal.SIGTERM, signal.SIGHUP]


def unfinished_bytes():
    """Returns -1 if there's no unfinished file."""
    try:
        sizes = [entry.stat().st_size for entry in os.scandir("out") if entry.name != "mix.wav"]
    except FileNotFoundError:
        return -1
    return max(sizes, default=-1)


def allow_signals():
    # A program that's started in the background would inherit an order to ignore some of them.
    for number in SIGNALS:
        signal.signal(number, signal.SIG_DFL)


def interrupt(name, script, after_bytes):
    """Stops a render by each signal, once its unfinished file has so many bytes."""
    write_text("scene.txt", "\n".join(script))
    before = contents("out/mix.wav")
    command = [PROGRAM, "render", "scene.txt", "out/mix.wav"]
    for number in SIGNALS:
        with subprocess.Popen(command, stderr=subprocess.PIPE, preexec_fn=allow_signals) as render:
            while unfinished_bytes() < after_bytes:
                assert render.poll() is None
                time.sleep(0.001)
            time.sleep(0.05)
            render.send_signal(number)
            start = time.monotonic()
            at_signal = most = unfinished_bytes()
            while render.poll() is None:
                most = max(most, unfinished_bytes())
                time.sleep(0.001)
            seconds = time.monotonic() - start
            print(f"{name}, {number.name}: stopped in {seconds:.3f} s")
            assert render.returncode == -number and render.stderr.read() == b""
        assert os.listdir("out") == ["mix.wav"], os.listdir("out")
        assert contents("out/mix.wav") == before
        assert seconds < 5 and most < max(at_signal, 0) + 500e6


def clicks(level):
    """Three hours that are quick to render, but take 3 GB."""
    cues = ["0 ann enters at door in hall", f"0 ann says click.wav at {level}dB"]
    return ["space hall", "spot door at 0 0 uses click.wav", *cues, "3:00:00 ann says click.wav"]


def crowd():
    """Three hours that are far too loud, and whose first pass takes about a minute."""
    script = ["space hall", *(f"spot s{n} at {n} 0 uses noise.wav" for n in range(24))]
    for n in range(24):
        script.append(f"0 a{n} enters at s{n} in hall")
        script += [f"{second} a{n} says noise.wav" for second in range(0, 10800, 20)]
    return script


os.mkdir("out")
write_wav("out/mix.wav", bytes(4), channels=2)
write_wav("click.wav", pcm16([16384]))
write_wav("noise.wav", random.Random(1).randbytes(2 * 20 * RATE))

# A loud mix's first pass writes nothing once it's found to be too loud.
interrupt("the only pass", clicks(0), 20e6)
interrupt("the first pass", crowd(), 0)
interrupt("the second pass", clicks(20), 20e6)
