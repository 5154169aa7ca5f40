#!/bin/sh
# Runs the built program on real files, a pipe and a full disk, with the largest numbers there are.
set -eu

cat > outlines.csv <<END
vehicle,x,y
bullet,0,0
bullet,1,0
bullet,0,1
post,0,0
post,1,0
post,0,1
END

# The bullet goes from one end of the 64-bit range to the other, and meets the post on its way.
cat > positions.csv <<END
vehicle,time,x,y
bullet,0,-9223372036854775808,0
bullet,1,9223372036854775807,0
post,-9223372036854775808,0,0
post,9223372036854775807,0,0
END

touch=9223372036854775807/18446744073709551615
part=3074457345618258603/6148914691236517205
cat > expected <<END
first,second,kind,start,end,contact_at,ttc,ttc_at,pet,pet_at,leader
bullet,post,following,$touch,$part,$touch,0,$touch,0,$touch,
END

"$PROGRAM" outlines.csv positions.csv --exact --ttc 0 --pet 0 | diff expected -
cat positions.csv | "$PROGRAM" outlines.csv --exact --ttc 0 --pet 0 | diff expected -

most=9223372036854775807
"$PROGRAM" outlines.csv positions.csv --ttc $most --pet $most > out
grep -qxF 'bullet,post,following,-9223372036854775806.5,9223372036854775807,0.5,0,0.5,0,0.5,' out

if [ -w /dev/full ]; then
  code=0
  "$PROGRAM" outlines.csv positions.csv > /dev/full 2> err || code=$?
  [ "$code" = 3 ]
  grep -qF 'the output is incomplete' err
fi
