#!/bin/sh
# Runs the built program, $PROGRAM, in an empty folder.
set -eu

"$PROGRAM" Am7 > printed
"$PROGRAM" Am7 --out saved
cmp printed saved
grep -q 'Stayed Late: Am7' saved

# The most notes, the fewest, and the preview are all well-formed XML.
"$PROGRAM" C D Eb E F G A B -o most.svg
"$PROGRAM" E D -o fewest.svg
"$PROGRAM" --seed 7 --preview -o preview.svg
python3 -c 'import sys, xml.dom.minidom as xml; [xml.parse(f) for f in sys.argv[1:]]' *.svg

# A kit is seven well-formed pages, in a folder that's made for them.
"$PROGRAM" C D Eb E F G A B --kit kits/most --paper letter > steps
[ "$(echo kits/most/*)" = "$(echo $(seq -f 'kits/most/page-%g.svg' 7))" ]
[ "$(grep -c '^Arm ' steps)" = 8 ]
python3 -c 'import sys, xml.dom.minidom as xml; [xml.parse(f) for f in sys.argv[1:]]' kits/most/*

# Initials leave the steps alone, and the pages well-formed.
"$PROGRAM" C D Eb E F G A B --kit kits/most --paper letter --initials bq | cmp - steps
python3 -c 'import sys, xml.dom.minidom as xml; [xml.parse(f) for f in sys.argv[1:]]' kits/most/*

# Initials that are empty, spaced, or not even UTF-8 are refused.
for initials in '' 'J ' 'J M' "$(printf 'J\311')"; do
  code=0
  "$PROGRAM" C --initials "$initials" --kit refused 2> error || code=$?
  [ "$code" = 2 ]
  grep -q initials error
done

# A refusal doesn't even make the folder.
"$PROGRAM" H7 --kit refused 2> error && exit 1
[ ! -e refused ]

# Nor does a --kit that a later one overrides, or a sheet that's to go in a missing folder.
"$PROGRAM" --seed 8 -s 7 --kit first --kit last > steps
[ -e last/page-7.svg ]
[ ! -e first ]
"$PROGRAM" C -o missing/sheet.svg 2> error && exit 1
[ ! -e missing ]

code=0
"$PROGRAM" H7 2> error || code=$?
[ "$code" = 2 ]
grep -q "can't read" error
