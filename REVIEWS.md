# Reviews

## 2027-01-07, at 342012b
I found four bugs. Three are about saving labels, and none gives a wrong mix or loses a recording.

The commands below start from `rooms sample demo`, and a second script whose lines are a second later:

    sed 's/^0:00.5 /0:01.5 /' demo/scene.txt > demo/late.txt

### Bugs, worst first
**1. Two renders at once can leave one's mix with the other's labels, and both succeed.**

    rooms render demo/scene.txt mix.wav --labels &
    rooms render demo/late.txt mix.wav --labels; wait

- Right: mix.wav and mix.txt come from the same render, or a render says that they may not. A label has to mark its line to the sample (rule 11), and NOTES.md only lets a kill or a power cut part the two without a message.
- Seen: in 69 of 200 tries the two files came from different scripts, so the labels were a second out. Both renders exited with 0, and said that they had written both files.

**2. A render that fails just after saving its labels leaves them beside the old mix, and doesn't say so.** This makes the fourth opening of mix.wav fail:

    rooms render demo/scene.txt mix.wav --labels
    strace -f -o /dev/null -P mix.wav -e inject=openat2:error=EIO:when=4 \
      rooms render demo/late.txt mix.wav --labels

- Right: the old labels are put back, or a message says that the labels may not fit, as NOTES.md has it. README.md says that one failure of the disk leaves both as they were or both new.
- Seen: exit 3, with only `rooms: "mix.wav": the system reported an error`. The mix is scene.txt's, and the labels are late.txt's.
- A failed `stat` at that point does the same. So does a text file that's put at mix.wav just after the labels take their name: the render is refused with 2, and the new labels stay.

**3. If the labels' name and the mix's lead to one new or empty file, a refused render leaves labels in it.** The author's closing note mentions this, but NOTES.md and README.md don't.

    ln -s mix.wav mix.txt    # in a folder with no mix.wav, or an empty one
    rooms render demo/scene.txt mix.wav --labels

- Right: it's refused and changes nothing, since a render that fails leaves both as they were (NOTES.md).
- Seen: exit 2, with `mix.wav isn't an earlier mix, so it won't be replaced`, about a file that this render has just filled with labels. Later renders to mix.wav are refused too, even without `--labels`. A link from mix.wav to mix.txt does the same.

**4. A sound that's inside the script's folder is said not to be, if its name has `..` in it.** Put this in a script in demo/, and check it:

    0 t plays rooms/../voices/mara-01.wav

- Right: it plays, since README.md only asks that the file be inside the folder. If `..` isn't allowed, the message and README.md should say that.
- Seen: exit 1, with `can't use 'rooms/../voices/mara-01.wav': it isn't inside the script's folder`.

### For the owner to decide
README.md or NOTES.md allows each of the first five. I tried them all, and each could hurt a user.
- **Edited labels are lost.** I moved a label's start and added "RETAKE" to its title. The next `render --labels` replaced the file with no warning. An editor that exports labels in the form that it imports would give just such a file.
- **A stereo recording that the script doesn't name is lost.** A copy of one of the sample's responses, given as the output, was replaced with exit 0.
- **Old labels stay beside a new mix** after a render without `--labels`, with no warning. A kill between the two renames leaves new labels beside the old mix.
- **Exiting and entering between two recordings that run together clicks.** A steady 0.25 dropped to 0 in one sample in the left ear. With `walks … over 0s` in their place, it moved by at most 0.0003.
- **A sound that's rewritten through a memory mapping during a render** gave a mix that starts with the old sound and ends with the new, with exit 0.
- **A take whose header gives too few samples,** as a recorder that crashed may leave it, is cut to that length with no warning. Half a second played as a tenth.
- **A `voices` folder that's a link to another episode's is refused,** with "access is denied" and a paragraph of advice about package.stet and `Path.any_links`, which a producer can't use.

### What else I tried
- 3,231 generated scenes, against my own model in Python. They had walks, leaps, joined lines, loops, overlapping fades and ducks, in all six encodings at seven rates. Every sample was within 3 millionths of the peak, or 1.5e-7 in a very quiet mix. Every label was exact, and each mix had the same bytes without labels. One mix ended with extra silence, after a leap at the join of two lines, which I don't count as a bug.
- All of Unicode in tracks' names, rendered twice. Some forty names for the mix, and links, folders and pipes in the labels' place.
- Odd times, quotes, comments and line endings. WAV files that were cut short, joined, nested, or had their chunks out of order.
- A disk error and a Ctrl-C at each of the main file operations of a quiet and a loud render with labels. The errors found bug 2. No Ctrl-C parted the mix from its labels or left a file, and an hour's render stopped in 0.1 s.
- A 4 GB mix, 200,000 each of lines, walks, plays and fades, 500 actors at once, hour-long takes, a one-minute echo, and the loudest and faintest floats. Nothing crashed. The slowest were an hour of 300 loops at once (72 s) and an hour's walk among 300 spots (16 s).

## 2027-01-07, a second review, at a9eb75d
The code is as it was for the review above, so its four bugs are still open. I looked where it didn't, and found three more. The first can lose a file, but none gives a wrong sound.

The commands below start from `rooms sample demo` and `python3 test/episode.py ep`, whose hour takes a second or two to render.

### Bugs, worst first
**5. If the output's folder is renamed during a render, the mix replaces whatever has its name in the renamed folder, and the render reports success.** Here a producer remembers to put the last version aside just after starting:

    mkdir out; rooms render demo/scene.txt out/mix.wav --labels
    rooms render ep/episode.txt out/mix.wav --labels &
    sleep 0.5; mv out out-old; mkdir out; wait $!

- Right: the render fails and leaves out-old as it was, or both new files end up together. NOTES.md only lets a kill or a power cut part a mix from its labels without a message.
- Seen: exit 0, with `wrote out/mix.wav` and `wrote out/mix.txt: 1000 labels`. There's no out/mix.wav, and out has just the labels. The mix in out-old has been replaced by the hour, and the sample's 25 labels are still beside it.
- It also breaks rule 6. Without `--labels`, I copied a mono take to out-old/mix.wav just after the `mv`, over a second before the render ended. It was replaced, with exit 0. NOTES.md says that a file that's put there during a render is kept.
- A link does much the same. I rendered to latest.wav, a link to a.wav, and pointed it at b.wav meanwhile. The render replaced a.wav and said `wrote out/latest.wav`, which led nowhere.

**6. A render that's killed while another is saving to the same name leaves a hidden file that later renders don't remove.**

    mkdir two; rooms render ep/episode.txt two/mix.wav & sleep 0.2
    timeout -s KILL 1 rooms render ep/episode.txt two/mix.wav; wait
    rooms render demo/scene.txt two/mix.wav; ls -lA two

- Right: only mix.wav is left. NOTES.md says that the next render to that name removes a killed render's unfinished file.
- Seen: a `.mix.wav.…-2.saving~` of 202 MB was still there. In another try it outlasted three more renders. It can be as big as a mix, and nothing mentions it. A lone killed render's file is removed as promised.

**7. One slip in an actor's name can get a second message, which blames a line that's right.**

    sed '41s/pip/Pip/' demo/scene.txt > demo/slip.txt; rooms check demo/slip.txt

- Right: one message, at line 41. README.md says that one slip in an actor's cue gets just one message, and its only exception is a loop's `stops`.
- Seen: `41:7: Pip hasn't entered yet`, and also `49:20: 'hall' has no spot named 'mouth'`. Line 41 is the walk to the cave, which does have that spot.
- A misspelled name in an `exits` does the same: the actor's next `enters` gets `has already entered, and has to exit first`.

### For the owner to decide
I saw each of these, and none is in the list above. NOTES.md allows the first two, and nothing rules out the rest.
- **A voice can cancel itself between two spots.** With two responses whose direct sounds start 1 ms apart, a 500 Hz tone was 0.5 on either spot and silent midway. Measured responses often keep such delays. Only NOTES.md says to line them up, and there's no warning.
- **A stereo take with one channel inverted is silent,** since it's averaged to mono. The render exits with 0 and no warning.
- **If the first response is the one at the wrong rate, every other file is blamed.** With just the sample's hall-door.wav at 44,100 Hz, there were 34 messages, and none was at its line, though each names it.
- **A mistyped output folder is only reported once the whole scene has been mixed.** That took 72 s for an hour among 360 spots, against 74 s to render it.
- **A whole WAV file whose sizes are 0xFFFFFFFF,** as a converter that writes to a pipe may leave them, is refused as "cut short".
- **A comment hides the next cue if its line ends with a lone carriage return or U+2028,** as pasted text may. That cue is left out with no message.
- **Ctrl-\ leaves the unfinished file,** as a kill does. README.md only promises to clean up after three other signals.

### What else I tried
- 600 long generated scenes, against my own model. They had up to 100 spots and ten actors, sparse responses of 1 to 1,500,000 samples on both sides of the block sizes' limits, and pauses long enough for a response to be dropped and loaded again. Every length was exact, and every sample was within 7.4e-7 of the peak.
- The sample under valgrind, which has no AVX-512, gave the same bytes. So did a scene of 360 spots with `STET_CORES` from 1 to 64, and a mix that was played back as a track, in each format.
- Four actors walking among 360 spots with three-second echoes, in a grid and in a ring. Two minutes took up to 4 s and 1.5 GB, and an hour up to 74 s and 2 GB. A termination signal stopped the three that I tried within 0.1 s.
- 945 slips, made by misspelling, capitalizing or dropping each word of the sample's script. Each was refused, and they found bug 7.
- Two signals in quick succession, a stop and a continue, low limits on open files, file size and stack, and a full or closed standard output or error.
- 26 odd names for the output, most of them ways to reach a file that has to be kept: through `..`, a trailing slash, and chains and loops of links. No such file was harmed. Also odd names and links for sounds, and a folder whose name isn't UTF-8.
