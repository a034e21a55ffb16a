#!/bin/sh
# Runs the built program, $PROGRAM, in an empty folder.
set -eu

"$PROGRAM" frame 0 > frame.ppm
[ "$(head -n 2 frame.ppm | tr '\n' ' ')" = "P6 960 540 " ]
