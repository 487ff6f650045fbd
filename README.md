# Rooms for Audio Drama
A command that renders an audio drama scene from a script, by partitioned convolution.
