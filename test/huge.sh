#!/bin/sh
# No one file keeps another from loading. With no terminal, the program stops after its reports.
set -e
mkdir reel
echo "Horn: C4 D4 E4 F4 G4" > reel/Dawn.notes

# It only asks for the terminal if a cue was loaded.
reports() {
  timeout 20 "$PROGRAM" "$@" < /dev/null > output 2>&1 || [ $? = 1 ] || echo "it hung or crashed"
  grep -q "can't use the terminal" output || echo "nothing loaded"
  grep -v "can't use the terminal" output || true
}

too_large() { echo "find-that-tune: $1: it's over the limit of 16 MiB (16,777,216 bytes)"; }

for film in reel/film.mov reel/film.mid reel/film.notes; do
  truncate -s 40G $film  # It takes no room on the disk.
  [ "$(reports reel/*)" = "$(too_large $film)" ]
  [ $film = reel/film.mov ] || [ "$(reports reel)" = "$(too_large $film)" ]
  rm $film
done

# This has no size, and no end.
[ "$(reports reel /dev/zero)" = "$(too_large /dev/zero)" ]

printf "Horn: C4 D4 E4 F4 G4\n#" > Padded.notes
truncate -s 16777216 Padded.notes
[ "$(reports Padded.notes)" = "" ]
truncate -s 16777217 Padded.notes
[ "$(reports reel Padded.notes)" = "$(too_large Padded.notes)" ]

repeated() { yes "$1" | head -n "$2" | tr -d '\n'; }

# Every note of one huge chord is tied to the last note of the next.
echo "Horn: $(repeated C4~+ 2000000)C4~ $(repeated D4+ 2000000)C4" > Large.notes
[ "$(reports reel Large.notes)" = "" ]
