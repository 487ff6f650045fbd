# Notes

## Open questions
None.

## Rules that must always hold
1. An actor who stands still on a spot sounds exactly as that spot's impulse response says: the mix matches plain direct convolution, apart from rounding.
2. No move, fade, stop or duck adds a click, however sudden it is and however they overlap.
3. Every echo rings out in full, even after the last line, and after its actor has left.
4. The mix never clips, and a mix that's quiet enough is left as it is.
5. Tracks only add to the mix. Unless it's turned down, it's exactly the voices as they'd be alone plus each play, apart from rounding.
6. A mistake in a script, or a bad sound file, gets a message that points to its line, and never a crash or a wrong mix. That includes a comment that hides what looks like another line, a header that gives too few samples, and a sound that's more than 120 dB past full scale, whatever its level in the script and whether or not it's heard.
7. A label marks its line or play to the sample, and the mix has the same bytes with labels as without.
8. `render` never replaces one of the scene's own files, nor any other unless it's empty or could be an earlier mix, or earlier labels where the labels go.
9. A render saves its whole mix and any labels at the names that it reports, or else leaves the earlier ones as they were. Short of a kill or a power cut, one with `--labels` never parts the two without saying so. A render that fails has only saved its files if just the last sync of the folder failed, or a name moved or the labels were replaced in the last instant, and it then exits with 3.
10. A render that's interrupted stops promptly, ends by that signal and leaves no unfinished file.

## Other rules
### Voices and tracks
- An echo stays where its word was spoken, even if its actor walks on.
- Shares are of amplitude. So the direct sound keeps its level between two spots, and unrelated reverberation dips by up to 3 dB.
- Beyond a space's outermost spots, a voice gets no fainter, since all distance and direction come from the responses. A mono response is heard in both ears.
- A line that starts on the sample after its actor's last one ended carries on that line's fade, so its first 20 ms can have some of the earlier spot. After any pause, or an exit, it starts wholly where the actor is.
- An actor says one line and takes one walk at a time, and finishes both before exiting. A cue of theirs, or a `plays`, that's one sample early waits for that sample. So do any fades at that time, which still end when they were written to, as a walk does, if that leaves them 20 ms.
- The 20 ms between a voice's shares are rounded down to a whole sample, a fade's 20 ms are rounded up, and a duck's 0.2 s to the nearest. A fade's first sample has the old level, and the sample after its last has the new one.
- A play has one `stops`. A `fades` or `stops` after that is a mistake, even if the file had already run out.
- A line ducks the tracks for the whole of its file, however quiet that is.
- The mix starts at 0:00, and keeps its last echo or play however quiet that is. Later walks, exits and fades don't lengthen it.
- A sample that's 300 dB below full scale is read as silence. PCM output is rounded, with no dither.

### Mistakes
- Mistakes come in three rounds: wording, then files, then cues. In the last, only each actor's or track's first is shown, and a time isn't blamed if it may be off because of an earlier mistake.
- A comment's line break is reported in place of any mistake in the words before it. What it hides isn't read, so spots below a hidden `space` may be blamed too.
- A loop is only said to be never stopped if its track has no other mistake. So a `plays` that comes while a loop is still going is blamed, and the loop isn't.
- A script is refused as a whole if it has no `says` and no `plays`, or has a zero byte anywhere, as a sound or UTF-16 has.
- Names can't start with a digit, a sign or a period. Coordinates are within 100 km, spots are at least 1 mm apart, levels are within 120 dB, and sample rates are from 1,000 to 768,000 Hz. A space can have any number of spots.
- Only `render` knows the format, so only it refuses a scene that's too long for one. It blames the first line that rings on too long, or else the first play that goes on too long.

### Sounds
- The sounds and the mix have to be plain files, and not pipes.
- A float sample is rounded to 32 bits before it's compared with 1,000,000. A file that also has a NaN or an infinity is refused for that.
- After a sound's samples, a whole chunk is four printable ASCII characters, a size that fits in the file, and the contents. An odd size takes a pad byte, as do the samples. The size that the file claims for itself doesn't count. With over 4,096 bytes left, a header that gives no samples, or part of a frame, is also said to give too few.
- A sound that changes after it was checked, even just in its permissions or tags, is blamed at a line that uses it, unless it's at most 8 KB and so was read whole. A change that the disk doesn't date is only noticed if it gives the sound a bad sample, or changes a loud mix's peak between the two passes, which is a mistake with no line.

### Saving
- A render looks for these in order, before it mixes anything: mistakes in the script, an output that's the script or a sound under any name, a scene that's too long, a missing folder, two outputs that would be one file, and a file that has to be kept. It looks at what it replaces again once the new file is on the disk, so one that's put there meanwhile is kept too, unless it comes in the instant before the rename.
- A file could be an earlier mix even if its header is extensible or has other chunks, but not if it's cut off before it has given its format. It could be earlier labels if each of its lines has two times with six decimals, the second later, then a name, a colon, a space and a file, and a bare newline. One that can't be read is kept, even if it's empty.
- A name leads to wherever its links end. The two outputs would be one file if they lead to one name in one folder, whatever is there, so two hard links to an empty file don't count. A name has moved if it leads elsewhere or nowhere, compared with when the script had been checked, so renaming the earlier mix isn't a move, and one that's undone in time may go unnoticed. A move is reported in place of anything that it then causes, such as a sound that's missing.
- The labels take their name just before the mix does, once both are on the disk, and the turn lasts from the mix's sync until both have their names. If the mix doesn't take its own, the labels are put back, or a message says that they may not fit. If a link puts the two in different folders, a power cut just afterward can still part them.
- The labels are named from the mix's name as it was typed, even if that's a link, unless it leads to /dev/null. `.Wav` counts as `.wav`, and mixes that share a labels' name, as `mix.wav` and `mix.WAV` do, leave the last render's.
- A label's control characters are U+0000 to U+001F, and U+007F to U+009F. The count of labels has no commas.
- In a folder that can't be listed, an unfinished file that was written beside another render's is never removed.
- A signal that's ignored when the program starts, as a hangup is under nohup, doesn't interrupt it.
- `sample` refuses a folder that has anything in it. If it's interrupted, it leaves just the files that it had finished.
