# Rooms for Audio Drama
`rooms` renders an audio drama scene from a script. It takes voices that were recorded dry, and impulse responses for several spots in each hall or cave, and writes a stereo mix in which the actors walk from spot to spot.

    stet build -o rooms
    ./rooms sample demo                       # synthesize a two-minute scene, with its voices and rooms
    ./rooms check demo/scene.txt              # look for mistakes, and list when each line is spoken
    ./rooms render demo/scene.txt mix.wav     # add --format pcm16, pcm24 (the default) or float32

The sample's voices have the rhythm and vowels of speech, but not clear words.

## Scripts
This script works in the sample's folder.

    space hall
      spot door   at -8 20  uses rooms/hall-door.wav    # x and y, in meters
      spot table  at 0 2    uses rooms/hall-table.wav
    space cave
      spot pool   at 5 13   uses rooms/cave-pool.wav

    0:00    mara enters at door in hall
    0:00.5  mara walks to table over 3s
    0:00.5  mara says voices/mara-01.wav
    +1      mara walks to pool in cave over 5s
    +1      mara says voices/mara-02.wav at -3dB
    +0      mara exits

| Line | Meaning |
|-|-|
| `space NAME` | Begins a space, to which the spots below it belong. |
| `spot NAME at X Y uses FILE` | The impulse response from that point to the listener. |
| `TIME ACTOR enters at PLACE in SPACE` | PLACE is a spot's name, or any `X Y`. |
| `TIME ACTOR says FILE [at -6dB]` | Plays a recording from wherever the actor is. |
| `TIME ACTOR walks to PLACE [in SPACE] over 4s` | A straight walk at a steady pace. A walk to another space fades from one end to the other. |
| `TIME ACTOR exits` | Leaves the scene. Echoes still ring out. |

- A TIME is `12.5`, `1:02.5` or `1:00:00`. With a `+`, it counts from the end of the last `says` above it.
- Each actor's cues go in order of time. An actor can walk and talk at once, and different actors can overlap.
- `#` begins a comment. Put a name that has spaces in double quotes.
- Files are named from the script's folder, and have to be inside it. They're mono or stereo WAV files, as 8 to 32-bit PCM or floats, and all at one sample rate.

A mistake is shown under its line:

    scene.txt:8:23: 'hall' has no spot named 'tabel' (it has door, table)
        0:00.5  mara walks to tabel over 3s
                              ^^^^^

A mix that would peak above -1 dBFS is turned down as a whole, and `render` says by how much. The exit code is 1 for a mistake in the scene, 2 for a bad command line or a script that can't be read, and 3 if the output couldn't be written.

## How it works
Each line is shared between the spots around its actor (src/floor.stet), with the shares fading every 20 ms (src/fade.stet). An actor who stands between spots gets one blend of their responses (src/mix.stet). The inputs are then convolved by partitioned overlap-add, on all cores (src/convolve.stet). The butterflies and spectrum products work on sixteen frequencies at once, with AVX-512 or AVX2 on x86-64 (src/fft.stet).

The mix is made about ten seconds at a time (src/schedule.stet), and written while the next stretch is rendered (src/render.stet). Only that stretch's voices, and the responses that will be needed in the next few minutes, are in memory. A mix that has to be turned down is rendered twice, since its peak isn't known until the end.

These times are on four cores of a Xeon with AVX-512, at 48 kHz with three-second echoes, and include syncing a new file. They're a third longer when the machine's host is busy. With only AVX2, the hour takes about twice as long.

| Scene | Time | Memory |
|-|-|-|
| The sample | 0.05 s | 72 MB |
| An hour with a thousand lines and 48 spots, which `python3 test/episode.py FOLDER` makes | 0.8 s | 111 MB |
| The same, if it has to be turned down | 1.6 s | 118 MB |
| The longest that a WAV file can hold, six hours at 16 bits, nearly all silent | 1.8 s | 70 MB |

## What's proved
- The function that encodes each block of the mix hands the WAV encoder no sample that's above -1 dBFS, and the protection changes nothing when it's told that the mix's peak is below that. Telling it the right peak, turning a loud mix down evenly, the encoder's rounding and putting its bytes in order are only tested.
- Within a fade, a spot's share changes by no more from one sample to the next than a 20 ms fade allows, and it begins and ends at the shares that it was given, all to within rounding. Choosing those shares, applying them to the samples, and joining the fades along a line, are only tested.
- The length that's planned for the mix is enough for the last sample of a line to ring through the whole response of every spot that it's sent to. Writing that many samples, and what's in them, are only tested.
- Parsing a script, reading a WAV file's header and decoding whole frames of its samples never crash, whatever the bytes. Picking those frames out of the file, following the cues, wording the report and mixing are only tested.
- `render` changes files only by saving the mix, and only after its check that the output isn't the script or one of its sounds. That check itself is only tested. `sample` only adds new files.

## What's only tested
- A motionless actor matches direct convolution, to within 2 millionths of the mix's peak. At full size, a separate check in Python finds the 24-bit mix within 3e-7 of full scale, on a selection of its samples.
- Generated scenes match a plain mix to the same tolerance, however they're cut into stretches. A 21-minute episode matches a model in Python to within 3e-7, on a few of its samples.
- Walks and leaps add no clicks or dropouts, and each word echoes from where it was spoken.
- The mix is the same on one core as on several.
- A render that's killed, or whose disk fails, leaves the old mix or the new one.
- A sound file that changes after it's checked is reported, and isn't mixed.
- Each kind of mistake gets its message, at the right line.
