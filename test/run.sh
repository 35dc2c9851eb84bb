#!/bin/sh
# Runs the built program, $PROGRAM, on real hard links, pipes and odd names.
set -eu

# Starts a day as the volunteers do, by linking every file of the day before.
next_day() { cp -al "archive/2027-01-$1" "archive/2027-01-$2"; }

# Writes a new file, so that the earlier days keep theirs.
publish() { rm -f "archive/2027-01-$1"; printf "$2" > "archive/2027-01-$1"; }

latin1_name=$(printf 'caf\351.csv')
mkdir -p archive/2027-01-01/roads
publish 01/.complete ''
publish 01/roads/potholes.csv 'ward,count\nnorth,4\n'
publish "01/$latin1_name" 'name\n'

next_day 01 02
publish 02/roads/potholes.csv 'ward,count\nnorth,4\nsouth,9\n'
publish "02/$latin1_name" 'name\n'

# A folder has become a link that leads out of the archive, and a table has become a pipe.
mkdir archive/2027-01-03 elsewhere
publish 03/.complete ''
echo secret > elsewhere/potholes.csv
ln -s ../../elsewhere archive/2027-01-03/roads
mkfifo "archive/2027-01-03/$latin1_name"

next_day 02 05
mv archive/2027-01-05/roads archive/2027-01-05/streets
rm "archive/2027-01-05/$latin1_name"
ln -s 2027-01-05 archive/latest

ls -lRi --full-time archive > listing
code=0
"$PROGRAM" timeline archive > out 2> err || code=$?
test "$code" = 1
ls -lRi --full-time archive | cmp - listing

diff - out <<'END'
caf\x{e9}.csv
  2027-01-01  first seen  v1: 1 line, 5 bytes
  2027-01-03  unreadable  its contents are unknown
  2027-01-05  removed     the last copy is 2027-01-02/caf\x{e9}.csv

streets/potholes.csv
  2027-01-01  first seen  v1: 2 lines, 19 bytes
  2027-01-02  added       v2: +1 line, +8 bytes
  2027-01-03  missing     the snapshot is incomplete
  2027-01-05  renamed     from roads/potholes.csv to streets/potholes.csv
END
test "$(grep -c '^lifeof: 2027-01-03/' err)" = 2

# A link puts that day's removal in doubt, but isn't itself a dataset to account for.
ln -s streets archive/2027-01-05/avenues
"$PROGRAM" digest archive 2> err | sed '1,/^Not yet accounted for/d' > out
diff - out <<'END'
  2027-01-05  missing     caf\x{e9}.csv  the snapshot is incomplete
END
rm archive/2027-01-05/avenues

# A name that isn't UTF-8 can be asked for, and the archive itself may be a link.
rm -r archive/2027-01-03
ln -s archive linked
"$PROGRAM" digest linked "$latin1_name" > out
grep -qF '2027-01-05  removed     caf\x{e9}.csv' out
grep -qF "2027-01-03 to 2027-01-04  there's no snapshot" out

# Neither rows nor the starts of ignored lines have to be UTF-8.
publish 01/roads/potholes.csv 'ward,count\nnorth,4\n\351t\351,1\ncaf\351,2\n'
"$PROGRAM" rows archive roads --ignore "$(printf '\351t')" | grep '^    ' > out
diff - out <<'END'
    gone 4: caf\x{e9},2
    new 3: south,9
END
