# Rooms for Audio Drama
`rooms` makes actors who were recorded in a dry studio sound as if they were crossing a hall or calling from deep in a cave. You give it their recordings, a script of who speaks and walks where, and an impulse response for each of several spots in each space. An impulse response is a recording of how a click at that spot sounds to the listener. It writes a stereo mix, which can also have music, ambience and effects that dip under the voices.

## Rendering a scene
Build the program with `stet build -o rooms`. It can synthesize a two-minute scene for you to try, whose voices have the rhythm and vowels of speech, but not clear words.

    $ ./rooms sample demo
    wrote demo/scene.txt, with its voices and rooms
    $ ./rooms render demo/scene.txt mix.wav
    wrote mix.wav: 1:58.427 at 48000 Hz, peak -7.9 dBFS

The mix has 24-bit samples, unless you add `--format pcm16` or `--format float32`. If it would peak above -1 dBFS, it's turned down as a whole, voices and tracks alike, and `render` says by how much.

To write a scene of your own with the sample's sounds, save this as demo/walk.txt:

    space hall
      spot door   at -8 20  uses rooms/hall-door.wav    # x and y, in meters
      spot table  at 0 2    uses rooms/hall-table.wav
    space cave
      spot pool   at 5 13   uses rooms/cave-pool.wav

    0:00    mara enters at door in hall
    0:00.5  mara walks to table over 3s
    0:00.5  mara says voices/mara-01.wav
    +1      mara walks to pool in cave over 5s
    +1      mara says voices/mara-02.wav at -3dB
    +0      mara exits

Mara crosses the hall during her first line, and walks into the cave during her second. `check` looks for mistakes and lists when each line is spoken, without rendering anything.

    $ ./rooms check demo/walk.txt
    start     end       actor  voice
    0:00.500  0:03.590  mara   voices/mara-01.wav
    0:04.590  0:10.455  mara   voices/mara-02.wav
    The last echo ends at 0:13.455.
    $ ./rooms render demo/walk.txt walk.wav
    wrote walk.wav: 0:13.455 at 48000 Hz, peak -14.3 dBFS

Both commands show a mistake under its line. If you had misspelled `table`, you would see this:

    demo/walk.txt:8:23: 'hall' has no spot named 'tabel' (it has door, table)
        0:00.5  mara walks to tabel over 3s
                              ^^^^^

## Scripts
| Line | Meaning |
|-|-|
| `space NAME` | This begins a space, to which the spots below it belong. |
| `spot NAME at X Y uses FILE` | The file is the impulse response from that point to the listener. |
| `TIME ACTOR enters at PLACE in SPACE` | The actor appears at PLACE, which is a spot's name or any `X Y`. |
| `TIME ACTOR says FILE [at -6dB]` | The recording is heard from wherever the actor is. |
| `TIME ACTOR walks to PLACE [in SPACE] over 4s` | The actor walks straight there at a steady pace, and stays in the same space unless you name another. |
| `TIME ACTOR exits` | The actor leaves the scene, and any echoes still ring out. |

- A TIME is `12.5`, `1:02.5` or `1:00:00`. With a `+`, it counts from the end of the last `says` above it.
- Each actor's cues go in order of time. An actor can walk and talk at once, and different actors can overlap.
- A word that starts with `#` begins a comment. Put a name that has spaces in double quotes.
- Files are named from the script's folder. They're mono or stereo WAV files, as 8, 16, 24 or 32-bit PCM or floats, and all at one sample rate.

### How a voice is shared between spots
An actor who stands on a spot is heard through just that spot's response. Anywhere else, the voice is divided between the spots around the actor, and each spot's part is called its share.

1. Each spot has an influence. Along the line from that spot to another in its space, the influence falls steadily from 1 to 0, and what counts is the point on that line that the actor is level with. It stays at 1 behind the spot, and at 0 beyond the other one.
2. If there are several other spots, the one that leaves the least influence decides. So a spot that's behind a nearer one has none.
3. A spot's share is its influence divided by the total of them all, so the shares add up to 1.

For example, with spots at `0 0`, `4 0` and `0 4`, an actor at `1 1` gives them influences of 0.75, 0.25 and 0.25, and so shares of 0.6, 0.2 and 0.2.

The shares are worked out every 20 ms and fade from each value to the next, so even a leap doesn't click. A walk to another space fades steadily from the shares at its start to those at its end.

### Tracks
A track plays music, ambience or an effect, with no room around it. The sample has no music, so here one of its voices stands in for a radio, and a response for a slamming door. Add these cues to the end of demo/walk.txt:

    0:00    radio plays voices/warden-01.wav at -18dB looped ducked 9dB over 2s
    +0      slam plays rooms/hall-table.wav
    +0      radio fades to -12dB over 1s
    +3      radio stops over 2s

The cues with a `+` follow Mara's last line, however long her takes are.

    $ ./rooms check demo/walk.txt
    start     end       actor  voice
    0:00.000  0:15.455  radio  voices/warden-01.wav
    0:00.500  0:03.590  mara   voices/mara-01.wav
    0:04.590  0:10.455  mara   voices/mara-02.wav
    0:10.455  0:13.455  slam   rooms/hall-table.wav
    The mix ends at 0:15.455.

| Line | Meaning |
|-|-|
| `TIME TRACK plays FILE [at -12dB] [looped] [ducked 9dB] [over 2s]` | The file plays dry, at 0dB unless it has an `at`. With `over` it rises from silence, and otherwise it keeps its attack. The options go in this order. |
| `TIME TRACK fades to -20dB over 3s` | The play goes to a new level, which is reckoned like `at`. |
| `TIME TRACK stops [over 2s]` | The play fades to silence and ends there, unless its file ends sooner. |

- A track is named like an actor, but can't share an actor's name. It needs no entrance or space. Its cues go in order of time, and `+` still counts from the last `says`.
- Stereo keeps its left and right, and mono is heard whole in both ears. A track's file is under the same rules as any other.
- A track plays one file at a time, so a crossfade takes two tracks. Each `plays` starts afresh.
- A `looped` file's first sample follows its last, with no gap or blend, so a loop is only as seamless as its file. It has to have a `stops`.
- A fade starts at its cue, is straight in amplitude, and takes at least 20 ms, as does a bare `stops`. A cue during a fade takes over from the level reached. Once a file has run out, `fades` and `stops` do nothing.
- `ducked 9dB`, from 0dB to 120dB, lowers the play by that much more while any actor speaks. It goes down over the 0.2 s before speech, stays down through any pause shorter than 2 s, and comes back over the 1 s after. Echoes and other tracks don't count, and a play may begin already lowered.
- The mix ends with the last echo or the last play, whichever is later. A script can have plays and no lines.

## Labels
With `--labels`, `render` also writes labels that an audio editor can import, one for each line and play. They go beside the mix, with `.txt` in place of a final `.wav` or `.WAV`, or else added. `check --labels` prints the same text in place of its table, and writes no file.

    $ ./rooms render demo/walk.txt walk.wav --labels
    wrote walk.wav: 0:15.455 at 48000 Hz, peak -8.4 dBFS
    wrote walk.txt: 4 labels
    $ cat walk.txt
    0.000000	15.455000	radio: voices/warden-01.wav
    0.500000	3.590000	mara: voices/mara-01.wav
    4.590000	10.455000	mara: voices/mara-02.wav
    10.455000	13.455000	slam: rooms/hall-table.wav

- The labels are UTF-8 text, in `check`'s order. Each has a start, an end and a title, which are separated by tabs.
- Times are in seconds, to the nearest millionth, and halves go up. Rounded to samples, they give the first sample and the one after the last. A line's echo isn't included.
- The title has the actor or track, and the file as the script names it. There are no quotes, and each tab or other control character becomes a space.
- Rendering again with `--labels` brings both files up to date. A script with a mistake gets no labels, and nor does a render to /dev/null, which only reports the mix's length and peak.

## What a render replaces
The mix only replaces a file that's empty or could be an earlier mix, and the labels only replace one that's empty or could be earlier labels. Neither ever replaces the script or one of its sounds. If anything else has either name, nothing is rendered, so `render scene.txt scene.wav --labels` is refused. So is a render whose mix and labels would be one file because of links.

If the mix or its labels can't be written, the earlier ones both stay. At Ctrl-C, a termination signal or a hangup, `render` removes its unfinished file and ends by that signal. The mix is then as it was, or is the whole new one, and any labels are as old or as new as it is.

| Exit code | Meaning |
|-|-|
| 1 | The scene has a mistake. |
| 2 | The command line is wrong, the script can't be read, a file won't be replaced, or the two outputs would be one file. |
| 3 | The mix or its labels couldn't be written, a name moved, or the file that's there couldn't be read. |

## Limits
### Files that you could lose
- **A stereo recording at the mix's name is replaced, unless the script names it.** Any stereo WAV file in pcm16, pcm24 or float32, at any rate, is taken for an earlier mix.
- **Labels that you've edited are replaced if every line still has a label's form,** so keep those under another name.

### Results that may surprise you
- Responses whose direct sounds don't start at the same sample can cancel parts of a voice between their spots, with no warning, so line them up first.
- A stereo take is averaged to mono, so one with a channel inverted is silent, with no warning.
- An actor who exits and enters again between two recordings that run together can click, so use `walks … over 0s` there.
- A render without `--labels` leaves any earlier labels as they are, even if they no longer fit.
- Hundreds of spots in a space, or of tracks at once, can make an hour take over a minute, and the spots can take 2 GB of memory.

### Scripts and sounds that are refused
- A sound has to be inside the script's folder, with no `..` in its name.
- A sound that's reached by a link out of that folder is refused with "access is denied", and with advice about package.stet that you can ignore, so copy it in.
- Nothing is resampled, and the first file sets the rate, so if the first response is the one at the wrong rate, every other file is blamed.
- A sound with a sample above 1,000,000 or below -1,000,000, which is 120 dB past full scale, is refused as damaged.
- A sound is refused if its header gives too few samples, as a recorder that crashes can leave it. That's when more than 4,096 bytes are left after those samples and any whole chunks, such as tags, that follow them. Up to 4,096 are ignored.
- A whole WAV file whose header has 0xFFFFFFFF for its sizes, as a converter that writes to a pipe may leave it, is refused as "cut short".
- A script's line ends with a newline, or a carriage return and a newline. Pasted text can have other line breaks: a lone carriage return, a vertical tab, a form feed, U+0085, U+2028 or U+2029. One of those in a comment is a mistake if it's followed by anything but more of them, spaces and tabs, since it could hide a cue.
- A misspelled name loses its cue, so in a loop's `stops`, a walk to another space or an `exits` it can get a second message, at a line that's right.

### Rare events during a render
- A sound that changes is reported as a mistake. But if the disk doesn't date the change, as with a write through a memory mapping, the mix can have part of the old sound and part of the new.
- If the mix's name or the labels' comes to lead somewhere else, as when its folder is renamed or a link is repointed, `render` says that it moved, and leaves every file in both places as it was. A move in the instant before the mix takes its name is reported too, but the files are then saved where the names used to lead.
- Renders with `--labels` take turns to save, so if two go to the same name at once, both files are those of the one that saves last. Where the mix's folder can't be locked, as on some network disks, two at once can still part a mix from its labels, and one of them then says so and exits with 3.
- The turn is a lock on the mix's folder, and a render waits for it with no limit, so don't run one under `flock` on that folder. It says that it's waiting after 10 s, and Ctrl-C stops it.
- A kill, `Ctrl-\`, a second Ctrl-C or a failing disk can leave a hidden, unfinished file beside the mix, until the next render that's saved in that folder removes it.
- A kill or a power cut just as the files are saved can leave one new and the other old, until the next render.

## What's proved
These are the rules that Stet's prover has proved. Each group also says which parts of its job are only tested.

**The saved mix** (`write_mix` in src/saving.stet)
- A mix is only saved if it's whole. Its header gives the scene's rate, two channels, the format and the exact length.
- It never clips. No sample is above -1 dBFS before it's rounded to the format, and rounding leaves it below full scale.
- A mix that's quiet enough is left as it is. A louder one is turned down by one gain, to within a millionth, which puts its loudest sample at -1 dBFS.
- It ends exactly where the last echo has rung out or the last play ends, whichever is later.
- These proofs follow the samples from when they're mixed until they're handed over to be written. That they're the right samples is only tested.

**Moving** (src/movement.stet, src/floor.stet)
- Within a line, a share never jumps. It changes no faster than a steady fade from none of the voice to all of it, to within rounding.
- At any point in a space, each share is from 0 to 1, and they add up to 1, to within rounding. That needs some spot to have a share there, which is checked on every call.
- The rest is only tested: that the fade takes 20 ms, that the shares are those that the rule above gives, that they follow the actor along a walk, between spaces and from one line into the next, and that the voice is multiplied by them.

**Fading and ducking** (src/envelope.stet)
- Between a play's start and its end, its level never jumps, however its fades and its stop overlap. It changes no faster than a 20 ms fade from silence to the play's loudest level, to within rounding.
- A duck never jumps either. It moves no faster than if it took 20 ms to go all the way down.
- A fade takes at least 20 ms and then holds its level, unless another takes over.
- The mix is given those same levels, to within rounding, however it's cut up for rendering.
- The rest is only tested: that fades and ducks come when they should and take as long as they should, that a play ends where its stop does, and that its samples are multiplied by those levels.

**The schedule** (src/stretch.stet, src/job.stet)
- The stretches in which the mix is rendered cover all of it, with no gap or overlap.
- The schedule never drops or repeats any part of a line.
- Responses take turns in memory, but those that a line was sent to are always loaded for it, and scheduled in the right proportions.
- Which responses a line is sent to, and the convolution that carries out the schedule, are only tested.

**Labels** (src/labels.stet)
- A label's times are rounded to the nearest microsecond, with halves going up. At any rate, they round back to the samples that they came from.
- Which samples those are, and writing the label out as text, are only tested.

**Mistakes and bad files**
- Whatever a script and its sounds hold, these steps never crash:
  - parsing the script, checking a WAV file's contents, and following the cues
  - wording the mistakes, `check`'s list and the labels
  - sharing lines between spots (apart from the check under Moving), working out the ducks, and making the schedule
  - decoding the responses, and decoding and fading the voices.
- That the other steps never crash is only tested: opening files and gathering their headers, filling buffers, the convolution, mixing the plays, and encoding the output.
- If any cue can't be followed, the script is refused, with at least one message. Which cues those are, and when each line and play starts and ends, are only tested.
- A mistake that's shown under a line always points to a place that's really in the script.
- The mix never asks for more of a sound than its file holds. That only its samples are read, and not its header or tags, is checked on every read.

**Your files** (src/main.stet, src/saving.stet)
- `render` changes files only by saving the mix, by saving the labels if they were asked for, by taking back labels that it has just saved, and by having Stet's library remove the unfinished files of killed saves.
- It never saves over the script or one of its sounds, going by what the system says of them before the render, and again before the mix takes its name.
- It checks for a file that has to be kept before each save, and again once the new file is on the disk. The save only succeeds if both checks pass. Which files have to be kept is only tested.
- After the second check, the save also has to find that neither name has moved. Telling whether one has is only tested.
- Those checks can't see a file that another program puts there just after them.
- It only reports success if it has saved the mix, or has found that the output is /dev/null. If it set out to save labels beside the mix, it has saved that file too. That `--labels` makes it do so, and the file's name and contents, are only tested.
- Once it has saved labels, it either saves their mix or sets about taking them back. That the earlier labels then return is only tested.
- It only saves labels after asking for its turn at the mix's folder, where there may be no lock.
- **It isn't proved that the labels belong to the mix beside them.** That the turn keeps other renders out is only tested.
- `sample` only adds new files, and `check` changes none.

## What's only tested
These have been checked on chosen or generated cases. Run all the tests with `stet test --thorough --scripts`, since a plain test's build is too slow for the time limits in test/.

- The commands on this page print what it shows.
- A motionless actor matches direct convolution, to within 2 millionths of the mix's peak. The convolver does on both dense and sparse inputs, and at every block size on a selection of its samples. At full size, a separate check in Python finds the 24-bit mix within 3e-7 of full scale, on a selection of its samples.
- Generated scenes match a plain mix to the same tolerance, however they're cut into stretches, and so does one whose files are mono or stereo in any of the three formats. A 21-minute episode matches a model in Python to within 3e-7, on a few of its samples.
- In the finished mix, walks and leaps add no clicks or dropouts, even where one recording runs straight into the next, and each word echoes from where it was spoken.
- Generated scenes with tracks match their voices alone plus a plain model of each play, with its loops, fades and ducks, to the same tolerance. The sample with rain under it matches a model in Python to within 3e-7, on a selection of its samples.
- In the finished mix, fades, stops and ducks add no clicks, however they overlap.
- A 4 GB track, or 300 tracks at once, renders in under 200 MB.
- The mix is the same on one core as on several.
- A file that isn't empty, and whose header isn't a mix's, is kept, even if it arrives while the mix is being written.
- A folder that's renamed or made again, or a link that's repointed, at any moment while the mix is being written, stops the render and changes no file.
- A render that's killed, or whose disk fails, leaves the old mix or the new one. One that's killed beside another holds up no later render, which removes its unfinished file.
- A render that's interrupted at any moment leaves the old mix or the new one, and no other file.
- On generated lines, plays and loops, at any rate, a label marks just the samples that are heard in the mix. The mix has the same bytes with labels as without. 100,000 labels match a model in Python.
- A file at the labels' name that isn't empty or labels is kept. A signal at any moment, or one failure of the disk to write or to read, leaves the mix and its labels both as they were or both new. A kill or a power cut leaves the labels whole, but they may not be the mix's.
- However two renders with labels overlap, the files are as if one had come after the other.
- Wherever links lead the two names, a render with labels saves two files and changes no other, or else changes nothing.
- A sound that changes at any moment of a render, even between a loud mix's two passes or with its date put back, gives a whole mix of the old sound or the new, or else a message and the earlier mix. That needs the disk to record when it changed.
- A sound with a sample more than 120 dB past full scale is named at its line, by both `check` and `render`. Floats are checked again as they're read for the mix, so one that's damaged meanwhile is named too.
- A sound whose header gives too few samples is named at its line, whatever its format and tags.
- A comment with a line break that hides something gets a message at that break. Any other comment changes nothing.
- Each kind of mistake gets its message, at the right line, and one slip in an actor's cue gets just one message. A misspelled name is the exception, as Limits says.

## How it works
Each line is shared between the spots around its actor (src/floor.stet), with the shares fading every 20 ms (src/movement.stet). An actor who stands between spots gets one blend of their responses (src/mix.stet). The inputs are then convolved by partitioned overlap-add, on all cores (src/convolve.stet). The butterflies and spectrum products work on sixteen frequencies at once, with AVX-512 or AVX2 on x86-64 (src/fft.stet).

The plays are added afterward (src/plays.stet). Each is multiplied by two envelopes (src/envelope.stet): its own fades (src/tracks.stet), and the dips that all ducked plays share (src/duck.stet).

The mix is made about ten seconds at a time (src/schedule.stet), and written while the next stretch is rendered (src/render.stet). Only that stretch's voices and plays, and the responses that will be needed in the next few minutes, are in memory. A mix that has to be turned down is rendered twice, since its peak isn't known until the end.

The mix goes into a hidden file, any labels are saved, and the mix then takes its name (src/saving.stet). Signals are held back meanwhile, and looked for between stretches (src/interrupts.stet). The folder that each output's name leads to is held open throughout, to tell if the name moves and to take turns with other renders (src/destination.stet).

These times are on four cores of a Xeon with AVX-512, at 48 kHz with three-second echoes, and include syncing a new file. They're a third longer when the machine's host is busy. With only AVX2, the hour takes about twice as long.

| Scene | Time | Memory |
|-|-|-|
| The sample | 0.05 s | 72 MB |
| An hour with a thousand lines and 48 spots, which `python3 test/episode.py FOLDER` makes | 0.8 s | 111 MB |
| The same, if it has to be turned down | 1.6 s | 118 MB |
| The longest that a WAV file can hold, six hours at 16 bits, nearly all silent | 1.8 s | 70 MB |

With an hour-long stereo track and a loop under it, the hour takes up to twice as long, and 15 MB more.
