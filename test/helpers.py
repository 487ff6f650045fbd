"""What the scripts here share.

Sounds are read and written by Python's own wave module, so nothing here shares code with the
program.
"""
import struct
import wave

RATE = 48000


def contents(name):
    with open(name, "rb") as file:
        return file.read()


def write_text(name, text):
    with open(name, "w") as file:
        file.write(text)


def write_wav(name, data, channels=1, bits=16, rate=RATE):
    with wave.open(name, "wb") as file:
        file.setparams((channels, bits // 8, rate, 0, "NONE", ""))
        file.writeframes(data)


def pcm16(samples):
    return struct.pack(f"<{len(samples)}h", *samples)


def noise(rng, samples, level):
    """Returns 24-bit samples that are below `level` 128ths of full scale."""
    data = bytearray(rng.randbytes(3 * samples))
    data[2::3] = data[2::3].translate(bytes((n % (2 * level) - level) % 256 for n in range(256)))
    return data


def frames_in(name):
    with wave.open(name) as file:
        return file.getnframes()


def read_wav(name, start=0, count=1 << 30):
    """Returns each channel's samples, in which full scale is 1."""
    with wave.open(name) as file:
        assert file.getframerate() == RATE
        size, channels = file.getsampwidth(), file.getnchannels()
        file.setpos(start)
        data = file.readframes(count)
    scale = 1 << (8 * size - 1)
    samples = [
        int.from_bytes(data[at : at + size], "little", signed=True) / scale
        for at in range(0, len(data), size)
    ]
    return [samples[channel::channels] for channel in range(channels)]


def read_frame(name, frame):
    """Returns the left and right of a stereo file, which is silent after its end."""
    if frame >= frames_in(name):
        return [0, 0]
    [left], [right] = read_wav(name, frame, 1)
    return [left, right]
