"""Makes an episode to time: `python3 test/episode.py FOLDER [MINUTES]` writes FOLDER/episode.txt.

It has four spaces of twelve spots, each with its own three-second response, and eight actors who
move on to the next space every five minutes. An hour has about a thousand lines of one to eight
seconds. Half are spoken while walking, and one in five overlaps the next. The sounds are noise.
"""
import os
import random
import sys

from helpers import RATE, noise, write_text, write_wav

SPACES = ["hall", "cave", "crypt", "barn"]
ACTORS = ["ann", "bo", "cy", "di", "ed", "flo", "gus", "hal"]
ACT_SECONDS = 300


def response(rng):
    """Returns three seconds of stereo noise that dies away, with no offset."""
    data = bytearray()
    for frame in range(3 * RATE):
        level = 30000 * 0.001 ** (frame / (3 * RATE))
        for _ in range(2):
            data += round(level * (2 * rng.random() - 1)).to_bytes(3, "little", signed=True)
    return data


def make(folder, minutes):
    rng = random.Random(1)
    os.makedirs(f"{folder}/rooms")
    os.makedirs(f"{folder}/voices")
    script = []
    for space in SPACES:
        script.append(f"space {space}")
        for n in range(12):
            x, y = 4 * (n % 4) + rng.uniform(-1, 1), 4 * (n // 4) + rng.uniform(-1, 1)
            script.append(f"spot s{n} at {x:.2f} {y:.2f} uses rooms/{space}-{n}.wav")
            write_wav(f"{folder}/rooms/{space}-{n}.wav", response(rng), channels=2, bits=24)

    def any_place():
        if rng.random() < 0.5:
            return f"s{rng.randrange(12)}"
        return f"{rng.uniform(0, 12):.2f} {rng.uniform(0, 8):.2f}"

    script += [f"0 {actor} enters at {any_place()} in {SPACES[0]}" for actor in ACTORS]
    free_at = dict.fromkeys(ACTORS, 0)
    now, act, count = 0.5, 0, 0
    while now < 60 * minutes - 5:
        if now >= ACT_SECONDS * (act + 1):
            act += 1
            for actor in ACTORS:
                start = max(now, free_at[actor])
                space = SPACES[act % len(SPACES)]
                script.append(f"{start:.3f} {actor} walks to {any_place()} in {space} over 1s")
                free_at[actor] = start + 1.01
            now += 1.02

        actor = rng.choice([actor for actor in ACTORS if free_at[actor] <= now])
        seconds = round(1 + 7 * rng.random() ** 1.5, 3)
        write_wav(f"{folder}/voices/{count}.wav", noise(rng, round(seconds * RATE), 32), bits=24)
        if rng.random() < 0.5:
            script.append(f"{now:.3f} {actor} walks to {any_place()} over {seconds}s")
        script.append(f"{now:.3f} {actor} says voices/{count}.wav")
        count += 1
        free_at[actor] = now + seconds + 0.01
        now += seconds * rng.uniform(0.4, 0.8) if rng.random() < 0.2 else seconds + 0.1

    write_text(f"{folder}/episode.txt", "\n".join(script) + "\n")


if __name__ == "__main__":
    make(sys.argv[1], int(sys.argv[2]) if len(sys.argv) > 2 else 60)
