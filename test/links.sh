#!/bin/sh
# The limits in package.stet judge links, and print their own complaints, only on a real disk. With
# no terminal, the program stops after its reports.
set -e
mkdir -p reel other/shared
echo "Horn: C4 D4 E4 F4 G4" | tee reel/Dawn.notes > other/Far.notes
: > other/shared/Dusk.notes  # It's empty, so a report shows that it was reached.
ln -s Dawn.notes reel/Alias.notes
ln -s ../other/Far.notes reel/Far.notes
ln -s ../other/shared reel/Shared
ln -s ../other/shared reel/.old

reports() { "$PROGRAM" "$@" < /dev/null 2>&1 | grep -v "can't use the terminal" | sort; }
links() {
  printf "find-that-tune: reel/%s: it's a link, so name it on the command line to load it\n" "$@"
}

links Alias.notes Far.notes Shared > expected
reports reel | diff expected -

links Alias.notes Far.notes > expected
echo "find-that-tune: reel/Shared/Dusk.notes: it has no notes" >> expected
for link in reel/Shared reel/Shared/; do
  reports reel $link | diff expected -
  reports $link reel | diff expected -
done

links Alias.notes Shared > expected
reports reel reel/Far.notes | diff expected -
