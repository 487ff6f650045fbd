#!/bin/sh
# Makes the sample scene, and checks and renders it as README.md shows.
set -eu

"$PROGRAM" sample demo
"$PROGRAM" check demo/scene.txt > sheet
grep -q 'The last echo ends at 1:58' sheet
for actor in mara tobias pip warden; do grep -q " $actor " sheet; done

"$PROGRAM" render demo/scene.txt mix.wav --format float32 2> log
grep -q '^wrote mix.wav: 1:58.* at 48000 Hz, peak -[0-9.]* dBFS$' log

# The mix is the same on one core, and from another folder.
(cd demo && STET_CORES=1 "$PROGRAM" render scene.txt ../again.wav --format float32)
cmp mix.wav again.wav

# A pipe can't be read twice, and is refused.
mkfifo demo/pipe.wav
echo '0 ann says pipe.wav' > demo/pipe.txt
code=0
"$PROGRAM" check demo/pipe.txt 2> log || code=$?
[ "$code" = 1 ]
grep -q "can't use 'pipe.wav': it's a pipe" log

# Writing to /dev/null only finds the peak.
"$PROGRAM" render demo/scene.txt /dev/null 2> log
grep -q '^wrote /dev/null: 1:58.* at 48000 Hz, peak -[0-9.]* dBFS$' log

# Nor is a pipe or a folder read or replaced, when it's given as the output.
for out in demo/pipe.wav demo/rooms; do
  code=0
  "$PROGRAM" render demo/scene.txt "$out" 2> log || code=$?
  [ "$code" = 3 ]
done
[ -p demo/pipe.wav ]

# A scene can be as long as a WAV file can hold.
{ cat demo/scene.txt; echo '6:12:40 zed enters at pool in cave'; echo '6:12:40 zed says voices/pip-04.wav'; } > demo/long.txt
"$PROGRAM" render demo/long.txt /dev/null --format pcm16 2> log
grep -q '^wrote /dev/null: 372:44.817 ' log

# A link to a recording is still that recording.
ln -s demo/voices/pip-01.wav link.wav
code=0
"$PROGRAM" render demo/scene.txt link.wav 2> log || code=$?
[ "$code" = 2 ]
grep -q "is one of the scene's own files" log

# So is another name for the script.
ln demo/scene.txt other.wav
code=0
"$PROGRAM" render demo/scene.txt other.wav 2> log || code=$?
[ "$code" = 2 ]
grep -q "is one of the scene's own files" log
