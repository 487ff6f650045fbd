#!/usr/bin/env python3
"""Checks the built program's tracks at 48 kHz, and that long or many files stay out of memory."""
import os
import random
import struct
import subprocess

from helpers import RATE, frames_in, noise, pcm16, read_frame, write_text, write_wav

PROGRAM = os.environ["PROGRAM"]


def render(script, out, *options):
    """Returns the report, and the megabytes of memory that the render took."""
    write_text("demo/test.txt", script)
    with open("log", "w") as log:
        child = subprocess.Popen([PROGRAM, "render", "demo/test.txt", out, *options], stderr=log)
    _, status, usage = os.wait4(child.pid, 0)
    report = open("log").read()
    assert status == 0, report
    return report, usage.ru_maxrss // 1024


def test_the_sample_with_rain_is_the_sample_plus_the_rain():
    scene = open("demo/scene.txt").read()
    render(scene, "voices.wav")
    rain = """
        0.5 rain plays rain.wav at -6dB looped ducked 9dB over 8s
        4.5 rain fades to -12dB over 30s
        2:00 rain stops over 5s
    """
    render(scene + rain, "mix.wav")

    def level(t):
        start, quiet = 0.5 * 10 ** (-6 / 20), 10 ** (-12 / 20)
        if t < 4.5:
            return start * max(t - 0.5, 0) / 4
        return start + (quiet - start) * min((t - 4.5) / 30, 1) if t < 120 else quiet * (125 - t) / 5

    lines, last_end = [], 0
    for words in map(str.split, scene.splitlines()):
        if words[2:3] == ["says"]:
            seconds = sum(float(x) * 60**n for n, x in enumerate(reversed(words[0].split(":"))))
            start = round(seconds * RATE) + (last_end if words[0].startswith("+") else 0)
            last_end = start + frames_in(f"demo/{words[3]}")
            lines.append((start, last_end))

    def depth(frame):
        if any(start <= frame < end for start, end in lines):
            return 1
        since = min((frame - end for _, end in lines if end <= frame), default=1e9) / RATE
        until = min((start - frame for start, _ in lines if start > frame), default=1e9) / RATE
        return 1 if since + until < 2 else max(1 - since, 1 - until / 0.2, 0)

    assert frames_in("mix.wav") == 125 * RATE
    loop = frames_in("demo/rain.wav")
    worst = 0
    for frame in range(0, 125 * RATE, 499):
        gain = level(frame / RATE) * (1 - depth(frame) * (1 - 10 ** (-9 / 20)))
        dry = read_frame("demo/rain.wav", (frame - RATE // 2) % loop)
        mix, voices = read_frame("mix.wav", frame), read_frame("voices.wav", frame)
        for actual, voice, drop in zip(mix, voices, dry):
            worst = max(worst, abs(actual - voice - gain * drop))
    print(f"worst error: {worst:.2g} of full scale")
    assert worst < 3e-7  # A 24-bit step is 1.2e-7.


def test_the_longest_play_stays_out_of_memory():
    # This is 4 GB of silence, which takes no room on the disk, and then one frame at half scale.
    size = 4 * (6 * 3600 + 12 * 60) * RATE
    fields = struct.pack("<IHHIIHH", 16, 1, 2, RATE, 4 * RATE, 4, 16)
    with open("demo/long.wav", "wb") as file:
        file.write(b"RIFF" + struct.pack("<I", 36 + size) + b"WAVEfmt " + fields)
        file.write(b"data" + struct.pack("<I", size))
        file.seek(size - 4, os.SEEK_CUR)
        file.write(pcm16([0, 16384]))
    report, megabytes = render("0 theme plays long.wav", "/dev/null", "--format", "pcm16")
    os.remove("demo/long.wav")
    assert report == "wrote /dev/null: 372:00.000 at 48000 Hz, peak -6.0 dBFS\n"
    assert megabytes < 200


def test_a_crowd_of_tracks_stays_out_of_memory():
    cues = (f"0 t{n} plays rain.wav at -40dB looped\n30 t{n} stops\n" for n in range(300))
    report, megabytes = render("".join(cues), "/dev/null")
    assert report.startswith("wrote /dev/null: 0:30.020 ")
    assert megabytes < 200


subprocess.run([PROGRAM, "sample", "demo"], check=True)
write_wav("demo/rain.wav", noise(random.Random(1), 2 * (3 * RATE + 1), 16), channels=2, bits=24)
test_the_sample_with_rain_is_the_sample_plus_the_rain()
test_the_longest_play_stays_out_of_memory()
test_a_crowd_of_tracks_stays_out_of_memory()
