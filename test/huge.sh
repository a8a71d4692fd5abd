#!/bin/sh
# No one file keeps another from loading. With no terminal, the program stops after its reports.
set -e
mkdir reel
echo "Horn: C4 D4 E4 F4 G4" > reel/Dawn.notes

# It only asks for the terminal if a cue was loaded.
reports() {
  timeout 20 "$PROGRAM" "$@" < /dev/null > output 2>&1 || [ $? = 1 ] || echo "it hung or crashed"
  grep -q "can't use the terminal" output || echo "nothing loaded"
  grep -v "can't use the terminal" output || true
}

too_large() { echo "find-that-tune: $1: it's over the limit of 16 MiB (16,777,216 bytes)"; }

for film in reel/film.mov reel/film.mid reel/film.notes; do
  truncate -s 40G $film  # It takes no room on the disk.
  [ "$(reports reel/*)" = "$(too_large $film)" ]
  [ $film = reel/film.mov ] || [ "$(reports reel)" = "$(too_large $film)" ]
  rm $film
done

# This has no size, and no end.
[ "$(reports reel /dev/zero)" = "$(too_large /dev/zero)" ]

printf "Horn: C4 D4 E4 F4 G4\n#" > Padded.notes
truncate -s 16777216 Padded.notes
[ "$(reports Padded.notes)" = "" ]
truncate -s 16777217 Padded.notes
[ "$(reports reel Padded.notes)" = "$(too_large Padded.notes)" ]

repeated() { yes "$1" | head -n "$2" | tr -d '\n'; }

loads() { [ "$(reports reel Large.notes)" = "" ]; }

# Each thing that a note list can repeat fills a file nearly to the limit. Any of these would take
# hours, if its work grew with the square of its size.
for piece in "C4 " "r " "C4~ " "C4+" "C4~+" "C4| | | |" "||"; do
  echo "Horn: $(repeated "$piece" $((16000000 / ${#piece})))C4 C4" > Large.notes
  loads
done

for line in "Horn: C4" "# To do" ""; do
  { echo "Horn: C4"; yes "$line" | head -n $((16000000 / (${#line} + 1))); } > Large.notes
  loads
done

seq 1300000 | sed 's/$/: C4/' > Large.notes
loads

printf "Horn: C4\ntitle: %s" "$(repeated a1 8000000)" > Large.notes
loads

# Every note of one huge chord is tied to the last note of the next.
echo "Horn: $(repeated C4~+ 2000000)C4~ $(repeated D4+ 2000000)C4" > Large.notes
loads
