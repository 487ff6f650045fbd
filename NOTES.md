# Notes

## Open questions
None.

## Rules that must always hold
1. An actor who stands still on a spot sounds exactly as that spot's impulse response says: the mix matches plain direct convolution, apart from rounding.
2. Moving never adds a click. A voice fades from spot to spot, however sudden the move.
3. Every echo rings out in full, even after the last line, and after its actor has left.
4. The mix never clips, and a mix that's quiet enough is left as it is.
5. A mistake in a script, or a bad sound file, gets a message that points to its line. It never gets a crash or a wrong mix. That includes a header that gives too few samples, and a comment that hides what looks like another line.
6. `render` never replaces a file unless it's empty or could be an earlier mix, or earlier labels where the labels go, and never one of the scene's own. A stereo recording that the script doesn't name can't be told from a mix, if it's in one of a mix's formats, and so isn't protected. Nor is text that's wholly in the labels' form. A render that fails, even just for its labels, leaves the earlier mix as it was, unless only the last sync of the folder fails, or a name moves or the labels are replaced in the last instant. Then it exits with 3, and the whole new mix is saved, with any labels.
7. A sound that's more than 120 dB past full scale is named at its line, and never reaches a mix, whatever its level in the script, and whether or not it's heard.
8. A render that I interrupt leaves no unfinished file. It stops promptly and ends by that signal, and the output is as it was or is the whole new mix.
9. No fade, stop or duck adds a click, however they overlap.
10. Tracks only add to the mix. Unless it's turned down, it's exactly the voices as they'd be alone plus each play, apart from rounding.
11. A label marks its line or play to the sample. Rounded to samples, its times give the first sample and the one after the last.
12. The mix has the same bytes with labels as without.
13. Renders with `--labels` never part a mix from its labels without saying so, short of a kill or a power cut.
14. What a render says it wrote is at that name.

## Other rules
- An echo stays where its word was spoken, even if its actor walks on.
- Mixed sample rates are a mistake in the script, and nothing is resampled.
- "Several" spots means up to a few hundred in a space. There's no limit, but thousands are slow to plan.
- The shares of a voice add up to 1 in amplitude. So the direct sound keeps its level between two spots, and unrelated reverberation dips by up to 3 dB. Responses blend best when their direct sounds start at the same sample.
- A line that starts on the sample after its actor's last one ended carries on that line's fade, so its first 20 ms can have some of the earlier spot. After any pause, or an exit, it starts wholly where the actor is.
- Beyond a space's outermost spots, a voice gets no fainter, since all distance and direction come from the responses.
- A stereo voice is averaged to mono, and a mono response is heard in both ears.
- An actor says one line and takes one walk at a time, and finishes both before exiting. A cue that's one sample early waits for that sample.
- A track has one play at a time, and a `plays` that's one sample early waits too. So do any fades at that time, which still end when they were written to, as a walk does, if that leaves them 20 ms.
- A fade's 20 ms are rounded up to a whole sample, and a duck's 0.2 s to the nearest. A fade's first sample has the old level, and the sample after its last has the new one.
- A play has one `stops`. A `fades` or `stops` after that is a mistake, even if the file had already run out.
- A line ducks the tracks for the whole of its file, however quiet that is. A pause of exactly 2 s lets them come back.
- The mix starts at 0:00 and ends with the last sample of the last echo or the last play, however quiet. Later walks, exits and fades don't lengthen it. A script with no `says` and no `plays` is a mistake.
- Mistakes come in three rounds: wording, then files, then cues. In the last, only each actor's or track's first is shown, and a time isn't blamed if it may be off because of an earlier mistake.
- A comment's line break is reported in place of any mistake in the words before it. What it hides isn't read, so spots below a hidden `space` may be blamed too.
- A loop is only said to be never stopped if its track has no other mistake. So a `plays` that comes while a loop is still going is blamed, and the loop isn't.
- A script with a zero byte anywhere, as a sound or UTF-16 has, is refused as a whole.
- Names can't start with a digit, a sign or a period. Coordinates are within 100 km, spots are at least 1 mm apart, levels are within 120 dB, and sample rates are from 1,000 to 768,000 Hz.
- A sample that's 300 dB below full scale is read as silence. PCM output is rounded, with no dither.
- A float sample can be up to 1,000,000 either way, once it's rounded to 32 bits. A file that also has a NaN or an infinity is refused for that.
- After a sound's samples, a whole chunk is four printable ASCII characters, a size that fits in the file, and the contents. An odd size takes a pad byte, as do the samples. The size that the file claims for itself doesn't count. With over 4,096 bytes left, a header that gives no samples, or part of a frame, is also said to give too few.
- Sounds are read as the mix comes to them. One that changes after it was checked, even just in its permissions or tags, is a mistake, at a line that uses it, unless it's at most 8 KB and so was read whole.
- A change that the disk doesn't date, such as a write through a memory mapping, is only noticed if it gives the sound a bad sample, or changes a loud mix's peak between the two passes. The latter is a mistake with no line. Either way, nothing is saved.
- An output is refused if it's the script or a sound under any name, such as a link. That comes before asking whether it could be a mix, and so do mistakes in the script.
- An output's header counts as a mix's even if it's extensible or has other chunks, but not if it's cut off before it has given its format. One that can't be read is kept, even if it's empty.
- The output is looked at again once the new mix is on the disk, so a file that's put there during a render is kept too, unless it comes in the instant before the rename.
- A name has moved if its links end in another folder, at another name or nowhere, compared with when the script had been checked. Renaming the earlier mix itself isn't a move. A name that has moved back by the end of the render may go unnoticed. A move is reported in place of anything that it then causes, such as a sound that's missing.
- An output whose folder is missing is reported before anything is mixed.
- The mix and the sounds have to be plain files, and not pipes, though rendering to /dev/null reports the peak. Only `render` knows the format, so only it refuses a scene that's too long for one. It blames the first line that rings on too long, or else the first play that goes on too long.
- A render that's killed outright, or by a second Ctrl-C, or whose disk fails, can leave a hidden, unfinished file beside the mix, which the next render that's saved in that folder removes, whatever its name. In a folder that can't be listed, one that was written beside another render's stays.
- The labels take their name just before the mix does, once both are on the disk. If the mix then doesn't take its own, for any reason, the labels are put back as they were, or a message says that they may not fit. Otherwise a render that fails or is interrupted leaves both as they were, or both new. A kill or a power cut between the two renames can leave one new and the other old, until the next render. So can a power cut just after them, if a link puts the two in different folders.
- A render with labels locks the folder that the mix's links end in, as `flock` does, from when its mix is on the disk until both files have their names. It waits for any other holder with no limit, and says so after 10 s, so don't run it under `flock` on that folder. A render without `--labels` never waits.
- Mixes with different names can have the same labels' name, as `mix.wav` and `mix.WAV` do. The labels are then the last render's.
- The labels are named from the mix's name as it was typed, even if that's a link, and `.Wav` counts as `.wav`. A link to /dev/null gets none.
- The mix and its labels would be one file if their links end at one name in one folder, whatever is there. Two hard links to an empty file don't count, since each is replaced by itself.
- A file could be earlier labels if each of its lines is one that `render` could have written: two times with six decimals, the second later, then a name, a colon, a space and a file, and a bare newline.
- A label's control characters are Unicode's: U+0000 to U+001F, and U+007F to U+009F. The count of labels has no commas.
- A render without `--labels` leaves earlier labels alone, even if they no longer fit.
- A signal that was ignored when the program started, as a hangup is under nohup, is still ignored.
- `sample` refuses a folder that has anything in it. If it's interrupted, it leaves just the files that it had finished.
