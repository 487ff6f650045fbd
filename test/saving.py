#!/usr/bin/env python3
"""Runs the built program on a real disk, beside other renders and while its folder is moved."""
import fcntl
import os
import shutil
import signal
import subprocess
import time

from helpers import contents, pcm16, write_text, write_wav

PROGRAM = os.environ["PROGRAM"]


def start(script, out, *options):
    return subprocess.Popen(
        [PROGRAM, "render", script, out, *options],
        stderr=subprocess.PIPE,
        # A program that's started in the background would inherit an order to ignore Ctrl-C.
        preexec_fn=lambda: signal.signal(signal.SIGINT, signal.SIG_DFL),
    )


def finish(render):
    message = render.communicate(timeout=60)[1].decode()
    return render.returncode, message


def files(folder):
    return {name: contents(f"{folder}/{name}") for name in os.listdir(folder)}


def wait_for_unfinished(count, renders):
    while sum(name.endswith("~") for name in os.listdir("out")) < count:
        assert all(render.poll() is None for render in renders)
        time.sleep(0.001)


def saved_by(script):
    assert finish(start(script, "out/mix.wav", "--labels"))[0] == 0
    return files("out")


write_wav("tick.wav", pcm16([8000] * 3))
for name, at in [("early", "1"), ("late", "2"), ("hour", "1:00:00")]:
    write_text(f"{name}.txt", f"{at} tick plays tick.wav")
os.mkdir("out")
os.mkdir("apart")
late, early = saved_by("late.txt"), saved_by("early.txt")

# Renders to one name leave one's pair of files, and renders to others don't get in each other's way.
for _ in range(60):
    renders = [start(script, "out/mix.wav", "--labels") for script in ["early.txt", "late.txt"] * 2]
    renders += [start("early.txt", f"apart/{n}.wav") for n in range(3)]
    for render in renders:
        code, message = finish(render)
        assert code == 0, message
    assert files("out") in [early, late]
    assert sorted(os.listdir("apart")) == ["0.wav", "1.wav", "2.wav"]

# While the folder is locked, Ctrl-C stops a render that waits, and killed ones leave nothing for good.
before = files("out")
lock = os.open("out", os.O_RDONLY)
fcntl.flock(lock, fcntl.LOCK_EX)
renders = [start("late.txt", "out/mix.wav", "--labels") for _ in range(3)]
wait_for_unfinished(3, renders)
time.sleep(0.2)
for render, number in zip(renders, [signal.SIGINT, signal.SIGKILL, signal.SIGKILL]):
    render.send_signal(number)
    assert finish(render) == (-number, "")
assert {name: data for name, data in files("out").items() if not name.endswith("~")} == before
os.close(lock)
assert saved_by("early.txt") == early

# A take is kept in a folder that's put aside during an hour's render.
for options in [[], ["--labels"]]:
    render = start("hour.txt", "out/mix.wav", *options)
    wait_for_unfinished(1, [render])
    render.send_signal(signal.SIGSTOP)
    os.rename("out", "old")
    os.mkdir("out")
    shutil.copy("tick.wav", "old/mix.wav")
    before = {name: os.stat(f"old/{name}") for name in os.listdir("old") if not name.endswith("~")}
    render.send_signal(signal.SIGCONT)
    assert finish(render) == (3, "rooms: out/mix.wav moved while the mix was being written\n")
    assert {name: os.stat(f"old/{name}") for name in os.listdir("old")} == before
    assert os.listdir("out") == []
    shutil.rmtree("old")
    assert saved_by("early.txt") == early
