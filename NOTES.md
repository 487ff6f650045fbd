# Notes

## Open questions
- The spec doesn't say what an echo does when its actor walks on. Here it keeps ringing from the spot where the word was spoken, as it would in a real room.
- The spec doesn't say what to do with files at different sample rates. Here that's a mistake in the script, and nothing is resampled.

## Rules that must always hold
1. An actor who stands still on a spot sounds exactly as that spot's impulse response says: the mix matches plain direct convolution, apart from rounding.
2. Moving never adds a click. A voice fades from spot to spot, however sudden the move.
3. Every echo rings out in full, even after the last line, and after its actor has left.
4. The mix never clips, and a mix that's quiet enough is left as it is.
5. A mistake in a script, or a bad sound file, gets a message that points to its line. It never gets a crash or a wrong mix.
6. My recordings and my script are never overwritten, and a render that fails leaves the earlier mix as it was.
