#!/bin/sh
# Makes the sample scene, and checks and renders it as README.md shows.
set -eu

"$PROGRAM" sample demo
"$PROGRAM" check demo/scene.txt > sheet
grep -q 'The last echo ends at 1:58' sheet
for actor in mara tobias pip warden; do grep -q " $actor " sheet; done

"$PROGRAM" render demo/scene.txt mix.wav --format float32 2> log
grep -q '^wrote mix.wav: 1:58.* at 48000 Hz, peak -[0-9.]* dBFS$' log

# The mix is the same on one core, and from another folder.
(cd demo && STET_CORES=1 "$PROGRAM" render scene.txt ../again.wav --format float32)
cmp mix.wav again.wav

# Writing to /dev/null only finds the peak.
"$PROGRAM" render demo/scene.txt /dev/null 2> log
grep -q '^wrote /dev/null: 1:58.* at 48000 Hz, peak -[0-9.]* dBFS$' log

# A link to a recording is still that recording.
ln -s demo/voices/pip-01.wav link.wav
code=0
"$PROGRAM" render demo/scene.txt link.wav 2> log || code=$?
[ "$code" = 2 ]
grep -q "is one of the scene's own files" log
