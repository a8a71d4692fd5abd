#!/bin/sh
# Only a real pipe can keep the program waiting. With no terminal, it stops after its reports.
set -e
mkdir reel
echo "Horn: C4 D4 E4 F4 G4" > reel/Dawn.notes
mkfifo reel/p.notes

# It only asks for the terminal if a cue was loaded.
loads_with_no_report() {
  timeout 20 "$PROGRAM" "$@" < /dev/null > output 2>&1 || [ $? = 1 ]
  grep -q "can't use the terminal" output
  [ "$(wc -l < output)" -eq 1 ]
}

# In a folder, a pipe with no writer is passed over.
loads_with_no_report reel

# A pipe that's named is waited for, and read once it has a writer.
timeout 20 sh -c 'sleep 1; cat reel/Dawn.notes > reel/p.notes' &
loads_with_no_report reel/p.notes
wait
