#!/bin/sh
# The help mentions MIDI.
"$PROGRAM" --help 2>&1 | grep -q "a MIDI file"
