# Rooms for Audio Drama
`rooms` renders an audio drama scene from a script. It takes voices that were recorded dry, and impulse responses for several spots in each hall or cave, and writes a stereo mix in which the actors walk from spot to spot. Tracks add music, ambience and effects, which can dip under the voices.

    stet build -o rooms
    ./rooms sample demo                       # synthesize a two-minute scene, with its voices and rooms
    ./rooms check demo/scene.txt              # look for mistakes, and list each line and play
    ./rooms render demo/scene.txt mix.wav     # add --format pcm16, pcm24 (the default) or float32
    ./rooms render demo/scene.txt mix.wav --labels    # also write mix.txt, for an audio editor

The sample's voices have the rhythm and vowels of speech, but not clear words.

## Scripts
This script works in the sample's folder.

    space hall
      spot door   at -8 20  uses rooms/hall-door.wav    # x and y, in meters
      spot table  at 0 2    uses rooms/hall-table.wav
    space cave
      spot pool   at 5 13   uses rooms/cave-pool.wav

    0:00    mara enters at door in hall
    0:00.5  mara walks to table over 3s
    0:00.5  mara says voices/mara-01.wav
    +1      mara walks to pool in cave over 5s
    +1      mara says voices/mara-02.wav at -3dB
    +0      mara exits

| Line | Meaning |
|-|-|
| `space NAME` | Begins a space, to which the spots below it belong. |
| `spot NAME at X Y uses FILE` | The impulse response from that point to the listener. |
| `TIME ACTOR enters at PLACE in SPACE` | PLACE is a spot's name, or any `X Y`. |
| `TIME ACTOR says FILE [at -6dB]` | Plays a recording from wherever the actor is. |
| `TIME ACTOR walks to PLACE [in SPACE] over 4s` | A straight walk at a steady pace. A walk to another space fades from one end to the other. |
| `TIME ACTOR exits` | Leaves the scene. Echoes still ring out. |

- A TIME is `12.5`, `1:02.5` or `1:00:00`. With a `+`, it counts from the end of the last `says` above it.
- Each actor's cues go in order of time. An actor can walk and talk at once, and different actors can overlap.
- A word that starts with `#` begins a comment. Put a name that has spaces in double quotes.
- A line ends with a newline, or a carriage return and a newline. Pasted text can have other line breaks: a lone carriage return, a vertical tab, a form feed, U+0085, U+2028 or U+2029. One of those in a comment is a mistake if it's followed by anything but more of them, spaces and tabs, since it could hide a cue.
- Files are named from the script's folder, and have to be inside it, with no `..` on the way. They're mono or stereo WAV files, as 8, 16, 24 or 32-bit PCM or floats, and all at one sample rate. One with a sample above 1,000,000 or below -1,000,000, which is 120 dB past full scale, is refused as damaged.
- A file is also refused if its header gives too few samples, as a recorder that crashes can leave it. That's when more than 4,096 bytes are left after those samples and any whole chunks, such as tags, that follow them. Up to 4,096 are ignored.

### Tracks
Add these cues to the end of that script, with sounds of your own. Those with a `+` follow its last line, however long the takes are.

    0:00    theme plays theme.wav at -6dB ducked 12dB
    0:00    rain plays rain.wav at -12dB looped ducked 9dB over 2s
    +0      door plays slam.wav
    +0      rain fades to -6dB over 1s
    +3      rain stops over 2s
    +3      theme stops over 2s

| Line | Meaning |
|-|-|
| `TIME TRACK plays FILE [at -12dB] [looped] [ducked 9dB] [over 2s]` | Plays a file dry, at 0dB unless it has an `at`. With `over` it rises from silence, and otherwise it keeps its attack. The options go in this order. |
| `TIME TRACK fades to -20dB over 3s` | Goes to a new level, which is reckoned like `at`. |
| `TIME TRACK stops [over 2s]` | Fades to silence, and ends the play there, unless its file ends sooner. |

- A track is named like an actor, but can't share an actor's name. It needs no entrance or space. Its cues go in order of time, and `+` still counts from the last `says`.
- Stereo keeps its left and right, and mono is heard whole in both ears. A track's file is under the same rules as any other.
- A track plays one file at a time, so a crossfade takes two tracks. Each `plays` starts afresh.
- A `looped` file's first sample follows its last, with no gap or blend, so **a loop is only as seamless as its file.** It has to have a `stops`.
- A fade starts at its cue, is straight in amplitude, and takes at least 20 ms, as does a bare `stops`. A cue during a fade takes over from the level reached. Once a file has run out, `fades` and `stops` do nothing.
- `ducked 9dB`, from 0dB to 120dB, lowers the play by that much more while any actor speaks. It goes down over the 0.2 s before speech, stays down through any pause shorter than 2 s, and comes back over the 1 s after. Echoes and other tracks don't count, and a play may begin already lowered.
- The mix ends with the last echo or the last play, whichever is later. A script can have plays and no lines.

## Labels
With `--labels`, `render` also writes a label track that an audio editor can import. It goes beside the mix, with `.txt` in place of a final `.wav` or `.WAV`, or else added. `check --labels` prints the same text in place of its table, and writes no file.

    0.500000	3.590000	mara: voices/mara-01.wav

- There's one label for each line and play, in `check`'s order, as UTF-8 text. Its start, its end and its title are separated by tabs.
- Times are in seconds, to the nearest millionth, and halves go up. Rounded to samples, they give the first sample and the one after the last. A line's echo isn't included.
- The title has the actor or track, and the file as the script names it. There are no quotes, and each tab or other control character becomes a space.
- Rendering again with `--labels` brings both files up to date. A script with a mistake gets no labels, and nor does a render to /dev/null.
- The labels only replace a file that's empty or could be earlier labels. If anything else has their name, nothing is rendered, so `render scene.txt scene.wav --labels` is refused. If they can't be written, the earlier mix stays too.
- A render is also refused if links would make the mix and its labels one file.
- Renders with `--labels` take turns to save, so if two go to the same name at once, both files are those of the one that saves last. Ctrl-C stops one that's waiting. The turn is a lock on the mix's folder. If that can't be locked, as on some network disks, two at once can still part a mix from its labels, and one of them then says so and exits with 3.

**Labels that you've edited are replaced if every line still has this form,** so keep those under another name.

## Mistakes and output
A mistake is shown under its line:

    scene.txt:8:23: 'hall' has no spot named 'tabel' (it has door, table)
        0:00.5  mara walks to tabel over 3s
                              ^^^^^

A mix that would peak above -1 dBFS is turned down as a whole, voices and tracks alike, and `render` says by how much.

The mix only replaces a file that's empty or could be an earlier mix, and never one of the scene's own. That goes by its header, which has to say that it's a stereo WAV file in pcm16, pcm24 or float32, at any rate. **So a stereo recording in one of those formats can't be told from a mix, and is replaced unless the script names it.**

If the mix's name or the labels' comes to lead somewhere else while the mix is being written, as when its folder is renamed or a link is repointed, `render` says that it moved, and leaves every file in both places as it was. A move in the instant before the mix takes its name is reported too, but the files are then saved where the names used to lead.

At Ctrl-C, a termination signal or a hangup, `render` removes its unfinished file and ends by that signal. The output is then as it was, or is the whole new mix, and any labels are as old or as new as it is.

The exit code is 1 for a mistake in the scene, 2 for a bad command line, a script that can't be read, a file that won't be replaced or two outputs that would be one file, and 3 if the mix or its labels couldn't be written, a name moved, or the file that's there couldn't be read.

## How it works
Each line is shared between the spots around its actor (src/floor.stet), with the shares fading every 20 ms (src/movement.stet). An actor who stands between spots gets one blend of their responses (src/mix.stet). The inputs are then convolved by partitioned overlap-add, on all cores (src/convolve.stet). The butterflies and spectrum products work on sixteen frequencies at once, with AVX-512 or AVX2 on x86-64 (src/fft.stet).

The plays are added afterward (src/plays.stet). Each is multiplied by two envelopes (src/envelope.stet): its own fades (src/tracks.stet), and the dips that all ducked plays share (src/duck.stet).

The mix is made about ten seconds at a time (src/schedule.stet), and written while the next stretch is rendered (src/render.stet). Only that stretch's voices and plays, and the responses that will be needed in the next few minutes, are in memory. A mix that has to be turned down is rendered twice, since its peak isn't known until the end. Signals are held back during a save, and looked for between stretches (src/interrupts.stet). The folder that each output's name leads to is held open throughout, to tell if the name moves and to take turns with other renders (src/destination.stet).

These times are on four cores of a Xeon with AVX-512, at 48 kHz with three-second echoes, and include syncing a new file. They're a third longer when the machine's host is busy. With only AVX2, the hour takes about twice as long.

| Scene | Time | Memory |
|-|-|-|
| The sample | 0.05 s | 72 MB |
| An hour with a thousand lines and 48 spots, which `python3 test/episode.py FOLDER` makes | 0.8 s | 111 MB |
| The same, if it has to be turned down | 1.6 s | 118 MB |
| The longest that a WAV file can hold, six hours at 16 bits, nearly all silent | 1.8 s | 70 MB |

With an hour-long stereo track and a loop under it, the hour takes up to twice as long, and 15 MB more.

## What's proved
**The saved mix** (`write_mix` in src/main.stet)
- A mix is only saved if it's whole. Its header gives the scene's rate, two channels, the format and the exact length.
- It never clips. No sample is above -1 dBFS before it's rounded to the format, and rounding leaves it below full scale.
- A mix that's quiet enough is left as it is. A louder one is turned down by one gain, to within a millionth, which puts its loudest sample at -1 dBFS.
- It ends exactly where the last echo has rung out or the last play ends, whichever is later.
- These proofs follow the samples from when they're mixed until they're handed over to be written. That they're the right samples is only tested.

**Moving** (src/movement.stet, src/floor.stet)

A voice is divided between the spots around its actor, and each spot's part is called its share.
- Within a line, a share never jumps. It changes no faster than a steady fade from none of the voice to all of it, to within rounding.
- At any point in a space, each share is from 0 to 1, and they add up to 1, to within rounding. That needs some spot to have a share there, which is checked on every call.
- The rest is only tested: that the fade takes 20 ms, that the shares follow the actor along a walk, between spaces and from one line into the next, and that the voice is multiplied by them.

**Fading and ducking** (src/envelope.stet)
- Between a play's start and its end, its level never jumps, however its fades and its stop overlap. It changes no faster than a 20 ms fade from silence to the play's loudest level, to within rounding.
- A duck never jumps either. It moves no faster than if it took 20 ms to go all the way down.
- A fade takes at least 20 ms and then holds its level, unless another takes over.
- The mix is given those same levels, to within rounding, however it's cut up for rendering.
- The rest is only tested: that fades and ducks come when they should and take as long as they should, that a play ends where its stop does, and that its samples are multiplied by those levels.

**The schedule** (src/stretch.stet, src/job.stet)
- The stretches in which the mix is rendered cover all of it, with no gap or overlap.
- The schedule never drops or repeats any part of a line.
- Responses take turns in memory, but those that a line was sent to are always loaded for it, and scheduled in the right proportions.
- Which responses a line is sent to, and the convolution that carries out the schedule, are only tested.

**Labels** (src/labels.stet)
- A label's times are rounded to the nearest microsecond, with halves going up. At any rate, they round back to the samples that they came from.
- Which samples those are, and writing the label out as text, are only tested.

**Mistakes and bad files**
- Whatever a script and its sounds hold, these steps never crash:
  - parsing the script, checking a WAV file's contents, and following the cues
  - wording the mistakes, `check`'s list and the labels
  - sharing lines between spots (apart from the check under Moving), working out the ducks, and making the schedule
  - decoding the responses, and decoding and fading the voices.
- That the other steps never crash is only tested: opening files and gathering their headers, filling buffers, the convolution, mixing the plays, and encoding the output.
- If any cue can't be followed, the script is refused, with at least one message. Which cues those are, and when each line and play starts and ends, are only tested.
- A mistake that's shown under a line always points to a place that's really in the script.
- The mix never asks for more of a sound than its file holds. That only its samples are read, and not its header or tags, is checked on every read.

**Your files** (src/main.stet)
- `render` changes files only by saving the mix, by saving the labels if they were asked for, by taking back labels that it has just saved, and by having Stet's library remove the unfinished files of killed saves.
- It never saves over the script or one of its sounds, going by what the system says of them before the render, and again before the mix takes its name.
- It checks for a file that has to be kept before each save, and again once the new file is on the disk. The save only succeeds if both checks pass. Which files have to be kept is only tested.
- After the second check, the save also has to find that neither name has moved. Telling whether one has is only tested.
- Those checks can't see a file that another program puts there just after them.
- It only reports success if it has saved the mix, or has found that the output is /dev/null. If it set out to save labels beside the mix, it has saved that file too. That `--labels` makes it do so, and the file's name and contents, are only tested.
- Once it has saved labels, it either saves their mix or sets about taking them back. That the earlier labels then return is only tested.
- It only saves labels after asking for its turn at the mix's folder, where there may be no lock.
- **It isn't proved that the labels belong to the mix beside them.** That the turn keeps other renders out is only tested.
- `sample` only adds new files, and `check` changes none.

## What's only tested
Run the scripts in test/ with `stet test --thorough --scripts`, since a plain test's build is too slow for their time limits.

- A motionless actor matches direct convolution, to within 2 millionths of the mix's peak. The convolver does on both dense and sparse inputs, and at every block size on a selection of its samples. At full size, a separate check in Python finds the 24-bit mix within 3e-7 of full scale, on a selection of its samples.
- Generated scenes match a plain mix to the same tolerance, however they're cut into stretches, and so does one whose files are mono or stereo in any of the three formats. A 21-minute episode matches a model in Python to within 3e-7, on a few of its samples.
- In the finished mix, walks and leaps add no clicks or dropouts, even where one recording runs straight into the next, and each word echoes from where it was spoken.
- Generated scenes with tracks match their voices alone plus a plain model of each play, with its loops, fades and ducks, to the same tolerance. The sample with rain under it matches a model in Python to within 3e-7, on a selection of its samples.
- In the finished mix, fades, stops and ducks add no clicks, however they overlap.
- A 4 GB track, or 300 tracks at once, renders in under 200 MB.
- The mix is the same on one core as on several.
- A file that isn't empty, and whose header isn't a mix's, is kept, even if it arrives while the mix is being written.
- A folder that's renamed or made again, or a link that's repointed, at any moment while the mix is being written, stops the render and changes no file.
- A render that's killed, or whose disk fails, leaves the old mix or the new one. One that's killed beside another holds up no later render, which removes its unfinished file.
- So does one that's interrupted at any moment, and it leaves no other file.
- On generated lines, plays and loops, at any rate, a label marks just the samples that are heard in the mix. The mix has the same bytes with labels as without. 100,000 labels match a model in Python.
- A file at the labels' name that isn't empty or labels is kept. A signal at any moment, or one failure of the disk to write or to read, leaves the mix and its labels both as they were or both new. A kill or a power cut leaves the labels whole, but they may not be the mix's.
- However two renders with labels overlap, the files are as if one had come after the other.
- Wherever links lead the two names, a render with labels saves two files and changes no other, or else changes nothing.
- A sound that changes at any moment of a render, even between a loud mix's two passes or with its date put back, gives a whole mix of the old sound or the new, or else a message and the earlier mix. That needs the disk to record when it changed.
- A sound with a sample more than 120 dB past full scale is named at its line, by both `check` and `render`. Floats are checked again as they're read for the mix, so one that's damaged meanwhile is named too.
- A sound whose header gives too few samples is named at its line, whatever its format and tags.
- A comment with a line break that hides something gets a message at that break. Any other comment changes nothing.
- Each kind of mistake gets its message, at the right line, and one slip in an actor's cue gets just one message. A misspelled name is the exception, since its cue is then lost. In a loop's `stops`, a walk to another space or an `exits`, it can get a second message, at a line that's right.
