# Rooms for Audio Drama
`rooms` renders an audio drama scene from a script. It takes voices that were recorded dry, and impulse responses for several spots in each hall or cave, and writes a stereo mix in which the actors walk from spot to spot.

    stet build -o rooms
    ./rooms sample demo                       # synthesize a two-minute scene, with its voices and rooms
    ./rooms check demo/scene.txt              # look for mistakes, and list when each line is spoken
    ./rooms render demo/scene.txt mix.wav     # add --format pcm16, pcm24 (the default) or float32

The sample's voices have the rhythm and vowels of speech, but not clear words.

## Scripts
This script works in the sample's folder.

    space hall
      spot door   at -8 20  uses rooms/hall-door.wav    # x and y, in meters
      spot table  at 0 2    uses rooms/hall-table.wav
    space cave
      spot pool   at 5 13   uses rooms/cave-pool.wav

    0:00    mara enters at door in hall
    0:00.5  mara walks to table over 3s
    0:00.5  mara says voices/mara-01.wav
    +1      mara walks to pool in cave over 5s
    +1      mara says voices/mara-02.wav at -3dB
    +0      mara exits

| Line | Meaning |
|-|-|
| `space NAME` | Begins a space, to which the spots below it belong. |
| `spot NAME at X Y uses FILE` | The impulse response from that point to the listener. |
| `TIME ACTOR enters at PLACE in SPACE` | PLACE is a spot's name, or any `X Y`. |
| `TIME ACTOR says FILE [at -6dB]` | Plays a recording from wherever the actor is. |
| `TIME ACTOR walks to PLACE [in SPACE] over 4s` | A straight walk at a steady pace. A walk to another space fades from one end to the other. |
| `TIME ACTOR exits` | Leaves the scene. Echoes still ring out. |

- A TIME is `12.5`, `1:02.5` or `1:00:00`. With a `+`, it counts from the end of the last `says` above it.
- Each actor's cues go in order of time. An actor can walk and talk at once, and different actors can overlap.
- `#` begins a comment. Put a name that has spaces in double quotes.
- Files are named from the script's folder, and have to be inside it. They're mono or stereo WAV files, as 8 to 32-bit PCM or floats, and all at one sample rate.

A mistake is shown under its line:

    scene.txt:8:23: 'hall' has no spot named 'tabel' (it has door, table)
        0:00.5  mara walks to tabel over 3s
                              ^^^^^

A mix that would peak above -1 dBFS is turned down as a whole, and `render` says by how much. The exit code is 1 for a mistake in the scene, 2 for a bad command line or a script that can't be read, and 3 if the output couldn't be written.

## How it works
Each line is shared between the spots around its actor (src/floor.stet), with the shares fading every 20 ms (src/fade.stet). Each spot's input is then convolved with its response by partitioned overlap-save, on all cores (src/convolve.stet). The butterflies and spectrum products work on eight frequencies at once, with AVX2 on x86-64 (src/fft.stet).

On four cores of a Xeon, at 48 kHz with three-second echoes, the sample renders in 0.2 s. Two minutes of four voices that never stop talking or walking take 0.5 s. The sounds and the mix are held in memory, and the mix needs 1.4 GB an hour. The longest that a WAV file can hold, six hours at 16 bits, took 12 s and 8.3 GB.

## What's proved
- No sample that's handed to the WAV writer is above -1 dBFS, and the protection leaves a mix that's already below that as it is. That a loud mix is turned down evenly, and the writer's rounding, are only tested.
- Within a fade, a spot's share changes by no more from one sample to the next than a 20 ms fade allows, and it begins and ends at the shares that it was given, all to within rounding. Choosing those shares, and joining the fades along a line, are only tested.
- The mix is long enough for the last sample of a line to ring through the whole response of every spot that it's sent to. What's in those samples is only tested.
- Parsing a script and decoding a WAV file never crash, whatever the bytes. Following the cues, wording the report and mixing are only tested.
- `render` changes files only by saving the mix, and only after its check that the output isn't the script or one of its sounds. That check itself is only tested. `sample` only adds new files.

## What's only tested
- A motionless actor matches direct convolution, to within 2 millionths of the mix's peak. At full size, a separate check in Python finds the 24-bit mix within 3e-7 of full scale, on a selection of its samples.
- Walks and leaps add no clicks or dropouts, and each word echoes from where it was spoken.
- The mix is the same on one core as on several.
- A render that's killed, or whose disk fails, leaves the old mix or the new one.
- Each kind of mistake gets its message, at the right line.
