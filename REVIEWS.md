# Reviews

## 2027-01-07, at 342012b
I found four bugs. Three are about saving labels, and none gives a wrong mix or loses a recording.

The commands below start from `rooms sample demo`, and a second script whose lines are a second later:

    sed 's/^0:00.5 /0:01.5 /' demo/scene.txt > demo/late.txt

### Bugs, worst first
**1. Two renders at once can leave one's mix with the other's labels, and both succeed.**

    rooms render demo/scene.txt mix.wav --labels &
    rooms render demo/late.txt mix.wav --labels; wait

- Right: mix.wav and mix.txt come from the same render, or a render says that they may not. A label has to mark its line to the sample (rule 11), and NOTES.md only lets a kill or a power cut part the two without a message.
- Seen: in 69 of 200 tries the two files came from different scripts, so the labels were a second out. Both renders exited with 0, and said that they had written both files.

**2. A render that fails just after saving its labels leaves them beside the old mix, and doesn't say so.** This makes the fourth opening of mix.wav fail:

    rooms render demo/scene.txt mix.wav --labels
    strace -f -o /dev/null -P mix.wav -e inject=openat2:error=EIO:when=4 \
      rooms render demo/late.txt mix.wav --labels

- Right: the old labels are put back, or a message says that the labels may not fit, as NOTES.md has it. README.md says that one failure of the disk leaves both as they were or both new.
- Seen: exit 3, with only `rooms: "mix.wav": the system reported an error`. The mix is scene.txt's, and the labels are late.txt's.
- A failed `stat` at that point does the same. So does a text file that's put at mix.wav just after the labels take their name: the render is refused with 2, and the new labels stay.

**3. If the labels' name and the mix's lead to one new or empty file, a refused render leaves labels in it.** The author's closing note mentions this, but NOTES.md and README.md don't.

    ln -s mix.wav mix.txt    # in a folder with no mix.wav, or an empty one
    rooms render demo/scene.txt mix.wav --labels

- Right: it's refused and changes nothing, since a render that fails leaves both as they were (NOTES.md).
- Seen: exit 2, with `mix.wav isn't an earlier mix, so it won't be replaced`, about a file that this render has just filled with labels. Later renders to mix.wav are refused too, even without `--labels`. A link from mix.wav to mix.txt does the same.

**4. A sound that's inside the script's folder is said not to be, if its name has `..` in it.** Put this in a script in demo/, and check it:

    0 t plays rooms/../voices/mara-01.wav

- Right: it plays, since README.md only asks that the file be inside the folder. If `..` isn't allowed, the message and README.md should say that.
- Seen: exit 1, with `can't use 'rooms/../voices/mara-01.wav': it isn't inside the script's folder`.

### For the owner to decide
README.md or NOTES.md allows each of the first five. I tried them all, and each could hurt a user.
- **Edited labels are lost.** I moved a label's start and added "RETAKE" to its title. The next `render --labels` replaced the file with no warning. An editor that exports labels in the form that it imports would give just such a file.
- **A stereo recording that the script doesn't name is lost.** A copy of one of the sample's responses, given as the output, was replaced with exit 0.
- **Old labels stay beside a new mix** after a render without `--labels`, with no warning. A kill between the two renames leaves new labels beside the old mix.
- **Exiting and entering between two recordings that run together clicks.** A steady 0.25 dropped to 0 in one sample in the left ear. With `walks … over 0s` in their place, it moved by at most 0.0003.
- **A sound that's rewritten through a memory mapping during a render** gave a mix that starts with the old sound and ends with the new, with exit 0.
- **A take whose header gives too few samples,** as a recorder that crashed may leave it, is cut to that length with no warning. Half a second played as a tenth.
- **A `voices` folder that's a link to another episode's is refused,** with "access is denied" and a paragraph of advice about package.stet and `Path.any_links`, which a producer can't use.

### What else I tried
- 3,231 generated scenes, against my own model in Python. They had walks, leaps, joined lines, loops, overlapping fades and ducks, in all six encodings at seven rates. Every sample was within 3 millionths of the peak, or 1.5e-7 in a very quiet mix. Every label was exact, and each mix had the same bytes without labels. One mix ended with extra silence, after a leap at the join of two lines, which I don't count as a bug.
- All of Unicode in tracks' names, rendered twice. Some forty names for the mix, and links, folders and pipes in the labels' place.
- Odd times, quotes, comments and line endings. WAV files that were cut short, joined, nested, or had their chunks out of order.
- A disk error and a Ctrl-C at each of the main file operations of a quiet and a loud render with labels. The errors found bug 2. No Ctrl-C parted the mix from its labels or left a file, and an hour's render stopped in 0.1 s.
- A 4 GB mix, 200,000 each of lines, walks, plays and fades, 500 actors at once, hour-long takes, a one-minute echo, and the loudest and faintest floats. Nothing crashed. The slowest were an hour of 300 loops at once (72 s) and an hour's walk among 300 spots (16 s).
