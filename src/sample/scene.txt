# The Bell Under the Hill
#
# The listener is at 0 0 in each space. x is meters to the right, and y is meters ahead.
# The comment beside each line is what its voice was synthesized from.

space hall
  spot door    at -8 20  uses rooms/hall-door.wav
  spot aisle   at -3 10  uses rooms/hall-aisle.wav
  spot window  at -5 2   uses rooms/hall-window.wav
  spot table   at 0 2    uses rooms/hall-table.wav
  spot hearth  at 5 3    uses rooms/hall-hearth.wav
  spot stairs  at 8 14   uses rooms/hall-stairs.wav

space cave
  spot mouth   at 2 2    uses rooms/cave-mouth.wav
  spot ledge   at -4 4   uses rooms/cave-ledge.wav
  spot pool    at 5 13   uses rooms/cave-pool.wav
  spot depths  at -6 30  uses rooms/cave-depths.wav

# The hall, at night.
0:00  tobias enters at hearth in hall
0:00  mara enters at door in hall
0:00.5 mara says voices/mara-01.wav      # Tobias? Are you still awake in here?
+0.6  tobias says voices/tobias-01.wav   # Over by the fire. Shut the door, the rain is coming in.
+0.3  mara walks to table over 7s
+0.3  mara says voices/mara-02.wav       # I have been all the way round the hill, and nobody has seen the boy since noon.
+0.5  tobias walks to window over 6s
+0.5  tobias says voices/tobias-02.wav   # He will be hiding in the orchard again. Let me look from the window.
+0.8  pip enters at stairs in hall
+0.8  pip walks to hearth over 3s
+0.8  pip says voices/pip-01.wav         # I am here! I am here, and I have found the bell!
+0.3  mara says voices/mara-03.wav       # Pip! You are soaked to the bone. What bell?
+0.4  pip walks to aisle over 4s
+0.4  pip says voices/pip-02.wav         # The one from the story, under the hill. There is a stair behind the old loom.
+0.5  tobias walks to 1 5 over 4s
+0.5  tobias says voices/tobias-03.wav   # That stair was walled up before I was born.
+0.3  pip walks to stairs over 3s
+0.3  pip says voices/pip-03.wav         # Well, it is open now. Come on, bring a lamp!

# They go down, and the hall fades into the cave.
+0.5  pip walks to pool in cave over 5s
+0.5  mara walks to mouth in cave over 7s
+0.5  tobias walks to ledge in cave over 12s
+0.5  mara says voices/mara-04.wav       # Slowly, both of you. These steps are wet, and I can hardly see my own hand.
+0.6  tobias says voices/tobias-04.wav   # Listen to that. It must go on for a mile or more.
+1    pip says voices/pip-04.wav at 4dB  # Hello! Is anybody there?
+2.5  warden enters at depths in cave
+2.5  warden says voices/warden-01.wav at 5dB  # Who comes down to the bell, with no name and no gift?
+1.5  pip walks to mouth over 2s
+1.5  pip says voices/pip-05.wav         # That was not my echo.
+0.6  mara says voices/mara-05.wav       # We are from the house above. We mean no harm.
+1    warden walks to pool over 8s
+1    warden says voices/warden-02.wav at 3dB  # A hundred years I have kept it dry, and never once has anyone asked to hear it.
+0.9  tobias says voices/tobias-05.wav   # Then may we hear it now?

+0.3  mara says voices/mara-06.wav       # Tobias, no, think what the story says!
+0.2  pip walks to pool over 3s
+0.2  pip says voices/pip-06.wav         # Oh yes, please, let me pull the rope!
+0.8  warden walks to depths over 7s
+0.8  warden says voices/warden-03.wav at 5dB  # Follow me, then, and cover your ears.
+0.2  pip walks to depths over 6s
+0.2  tobias walks to -2 18 over 9s
+0.2  tobias says voices/tobias-06.wav   # Wait for me, Pip. Stay where I can see you, and keep away from the water.
+0.8  mara walks to ledge over 5s
+0.8  mara says voices/mara-07.wav       # Every time. Every single time, I am the one left holding the lamp.
+1.2  pip says voices/pip-07.wav at 6dB  # Mara! Come and see! It is as big as our whole house!
+0.9  mara walks to 0 24 over 7s
+0.9  mara says voices/mara-08.wav       # All right, I am coming. But nobody touches anything!
+1.5  warden says voices/warden-04.wav at 8dB  # Too late.
+0    warden exits
