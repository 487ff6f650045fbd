#!/usr/bin/env python3
"""Checks the built program's sound and speed at 48 kHz, with the sample's three-second echoes."""
import math
import operator
import os
import random
import subprocess
import time

from helpers import RATE, pcm16, read_wav, write_text, write_wav

PROGRAM = os.environ["PROGRAM"]
ECHO = 3 * RATE


def render(cues, *options):
    """Renders cues in the sample's spaces to mix.wav, and returns the seconds that it took."""
    with open("demo/scene.txt") as file:
        spaces = [line for line in file if line.split()[:1] in (["space"], ["spot"])]
    write_text("demo/test.txt", "".join(spaces) + "\n".join(cues))
    start = time.monotonic()
    subprocess.run([PROGRAM, "render", "demo/test.txt", "mix.wav", *options], check=True)
    return time.monotonic() - start


def test_a_motionless_actor_matches_direct_convolution():
    # The line crosses from one of the convolver's blocks into the next at frame 393,216, and its
    # echo from one stretch of the mix into the next at frame 524,288.
    start = 7 * RATE
    render(["0 pip enters at pool in cave", "7 pip says voices/pip-04.wav"])
    [voice] = read_wav("demo/voices/pip-04.wav")
    backward = voice[::-1]
    end = start + len(voice) + ECHO - 1
    frames = [*range(start, end, 2999), *range(end - 8, end)]
    frames += [*range(393_200, 393_232), *range(524_272, 524_304)]
    worst = 0
    for ear, response in zip(read_wav("mix.wav"), read_wav("demo/rooms/cave-pool.wav")):
        assert len(ear) == end and len(response) == ECHO
        assert not any(ear[:start])
        padded = [0.0] * (len(voice) - 1) + response
        for frame in frames:
            window = padded[frame - start : frame - start + len(voice)]
            worst = max(worst, abs(ear[frame] - math.fsum(map(operator.mul, backward, window))))
    print(f"worst error: {worst:.2g} of full scale")
    assert worst < 3e-7  # A 24-bit step is 1.2e-7.


def test_moves_add_no_clicks():
    # A low hum has almost no third difference, and a click has a large one. Switching this hum
    # between spots at once, with no fade, would give about 0.1.
    size = 4 * RATE
    swell = (min(t, size - t, RATE // 4) / (RATE // 4) for t in range(size))
    hum = [round(8000 * s * math.sin(math.tau * 110 * t / RATE)) for t, s in enumerate(swell)]
    write_wav("demo/hum.wav", pcm16(hum))
    render([
        "0 ann enters at window in hall",
        "0 ann says hum.wav",
        "0.5 ann walks to hearth over 1s",
        "1.7013 ann walks to table over 0s",
        "2.1 ann walks to door over 0.003s",
        "2.5021 ann walks to mouth in cave over 0s",
        "3 ann walks to ledge over 0.3s",
    ])
    for x in read_wav("mix.wav"):
        assert max(x) > 0.05
        roughest = max(abs(a - 3 * b + 3 * c - d) for a, b, c, d in zip(x, x[1:], x[2:], x[3:]))
        print(f"largest third difference: {roughest:.2g}")
        assert roughest < 5e-4


def test_four_voices_that_never_stop_talking_or_walking_render_in_seconds():
    rng = random.Random(1)
    cues = []
    for actor, space in zip("abcd", ["hall", "hall", "cave", "cave"]):
        write_wav(f"demo/{actor}.wav", rng.randbytes(2 * 120 * RATE))
        cues += [f"0 {actor} enters at 0 8 in {space}", f"0 {actor} says {actor}.wav at 12dB"]
        for second in range(0, 120, 2):
            x, y = rng.randint(-8, 8), rng.randint(0, 25)
            cues.append(f"{second} {actor} walks to {x} {y} over 2s")
    seconds = render(cues, "--format", "pcm16")
    print(f"two minutes of four voices: {seconds:.2f} s")
    assert seconds < 10

    # This mix is far too loud, so its peak has to have been brought to the ceiling.
    ears = read_wav("mix.wav")
    assert len(ears[0]) == 120 * RATE + ECHO - 1
    assert max(max(map(abs, ear)) for ear in ears) == round(0.891 * 32768) / 32768


subprocess.run([PROGRAM, "sample", "demo"], check=True)
test_a_motionless_actor_matches_direct_convolution()
test_moves_add_no_clicks()
test_four_voices_that_never_stop_talking_or_walking_render_in_seconds()
