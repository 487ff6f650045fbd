#!/usr/bin/env python3
"""Checks an episode's mix, on a selection of its samples, against a model of what README.md says.

The episode is long enough for its actors to come back to the space that they began in.
"""
import math
import operator
import os
import random
import subprocess

import episode
from helpers import RATE, frames_in, read_frame, read_wav

STEP = RATE // 50
ECHO = 3 * RATE


def follow(script):
    """Returns each space's spots, and each line's first frame, length, file and actor's walks."""
    spaces, walks, lines = {}, {}, []

    def place(words, space):
        if "in" in words:
            space = words[words.index("in") + 1]
        named = words[0].startswith("s")
        return space, spaces[space][int(words[0][1:])] if named else tuple(map(float, words[:2]))

    for words in map(str.split, open(script)):
        if words[0] == "space":
            spots = spaces[words[1]] = []
        elif words[0] == "spot":
            spots.append((float(words[3]), float(words[4])))
        else:
            start, actor = round(float(words[0]) * RATE), words[1]
            if words[2] == "enters":
                here = place(words[4:], None)
                walks[actor] = [(start, start, here, here)]
            elif words[2] == "walks":
                here = walks[actor][-1][3]
                end = start + round(float(words[-1][:-1]) * RATE)
                walks[actor].append((start, end, here, place(words[4:], here[0])))
            else:
                name = f"play/{words[3]}"
                lines.append((start, frames_in(name), name, walks[actor]))
    return spaces, lines


def shares(spaces, walks, frame):
    """Returns each spot's share of an actor who isn't between two spaces."""
    start, end, (_, a), (space, b) = [walk for walk in walks if walk[0] <= frame][-1]
    done = 1 if frame >= end else (frame - start) / (end - start)
    x, y = (p + (q - p) * done for p, q in zip(a, b))
    influences = {}
    for n, (p, q) in enumerate(spaces[space]):
        others = [(u - p, v - q) for u, v in spaces[space] if (u, v) != (p, q)]
        progress = max(((x - p) * u + (y - q) * v) / (u * u + v * v) for u, v in others)
        if progress < 1:
            influences[f"play/rooms/{space}-{n}.wav"] = min(1, 1 - progress)
    return {name: value / sum(influences.values()) for name, value in influences.items()}


def model(spaces, lines, frame):
    """Returns one frame of the mix, by direct convolution."""
    inputs = {}
    for start, size, name, walks in lines:
        if not start <= frame < start + size + ECHO:
            continue
        [voice] = read_wav(name)
        for at in range(0, size, STEP):
            before = shares(spaces, walks, start + at)
            after = shares(spaces, walks, start + min(at + STEP, size - 1))
            for spot in before | after:
                a, b = before.get(spot, 0), after.get(spot, 0)
                by_delay = inputs.get(spot) or inputs.setdefault(spot, [0.0] * ECHO)
                for t in range(at, min(at + STEP, size)):
                    if 0 <= frame - start - t < ECHO:
                        by_delay[frame - start - t] += voice[t] * (a + (b - a) * (t - at) / STEP)
    heard = [(by_delay, read_wav(spot)) for spot, by_delay in inputs.items()]
    return [sum(math.fsum(map(operator.mul, x, h[ear])) for x, h in heard) for ear in (0, 1)]


episode.make("play", 21)
subprocess.run([os.environ["PROGRAM"], "render", "play/episode.txt", "mix.wav"], check=True)
spaces, lines = follow("play/episode.txt")
frames = frames_in("mix.wav")
assert frames == max(start + size for start, size, _, _ in lines) + ECHO - 1

rng = random.Random(2)
moves = [(episode.ACT_SECONDS * act + 5) * RATE for act in (1, 4)]
worst = 0
for frame in [*moves, frames - RATE, *(rng.randrange(frames) for _ in range(5))]:
    for actual, expected in zip(read_frame("mix.wav", frame), model(spaces, lines, frame)):
        worst = max(worst, abs(actual - expected))
print(f"worst error: {worst:.2g} of full scale")
assert worst < 3e-7  # A 24-bit step is 1.2e-7.
