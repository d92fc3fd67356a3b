# Next Bus Signs

A UDP server that tells bus stop signs what is coming.
