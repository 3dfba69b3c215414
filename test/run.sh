#!/bin/sh
# Tests the output and exit codes of the built program, $PROGRAM. It runs in an empty folder.
set -eu

# Runs a command, saves what it prints in the files out and err, and checks its exit code.
expect_exit() {
  expected_code=$1
  shift
  code=0
  "$@" > out 2> err || code=$?
  if [ "$code" != "$expected_code" ]; then
    echo "$*: expected exit code $expected_code, but got $code: $(cat err)"
    exit 1
  fi
}

expect_text() {
  grep -qF -- "$2" "$1" || { echo "expected '$2' in $1, but got: $(cat "$1")"; exit 1; }
}

cat > ledger.csv <<END
date,event,id,from,to,kg,farmer,protein
2026-09-01,deliver,D1,,A,100,Ames,12
2026-09-02,ship,T1,A,,60,,
END
expect_exit 0 "$PROGRAM" bins ledger.csv
expect_text out '100 kg delivered = 60 shipped + 0 swept out + 40 in bins'

# A pipe can't be read at an offset, as a file is.
cp out from_file
cat ledger.csv | expect_exit 0 "$PROGRAM" bins -
cmp out from_file
cat ledger.csv | expect_exit 0 "$PROGRAM" bins /dev/stdin
cmp out from_file

# Lost output is reported in the same way with --csv.
into_full_disk() { "$@" > /dev/full; }
for question in 'makeup ledger.csv T1' 'reach ledger.csv D1' 'explain ledger.csv T1'; do
  expect_exit 3 into_full_disk "$PROGRAM" $question
  mv err from_table
  expect_exit 3 into_full_disk "$PROGRAM" $question --csv
  cmp err from_table
done

echo '2026-09-02,ship,T2,A,,41,,' >> ledger.csv
expect_exit 1 "$PROGRAM" bins - < ledger.csv
expect_text err "line 4: can't take 41 kg from bin A, which holds 40 kg"

# No segment can have more deliveries than these, which are as short as any.
head -n 1 ledger.csv > dense.csv
yes '2026-09-01,deliver,D,,A,1,F,9' | head -n 100000 >> dense.csv
expect_exit 1 "$PROGRAM" makeup dense.csv T1
expect_text err "line 3: there's already a delivery D"

# A second spelling is found however many names are in between.
head -n 1 ledger.csv > trains.csv
echo '2026-09-01,deliver,D1,,A,2000000,Ames,12' >> trains.csv
seq -f '2026-09-02,ship,T%.0f,A,,1,,' 1000000 >> trains.csv
expect_exit 0 "$PROGRAM" bins trains.csv
expect_text out '= 1000000 shipped'
echo '2026-09-03,ship,t 1,A,,1,,' >> trains.csv
expect_exit 1 "$PROGRAM" bins trains.csv
expect_text err 'line 1000003: shipment "t 1" looks like "T1" on line 3'

head -n 1 ledger.csv > tickets.csv
seq -f '2026-09-01,deliver,Größe %.0f,,A,1,Ames,12' 1000000 >> tickets.csv
expect_exit 0 "$PROGRAM" bins tickets.csv
expect_text out '1000000 kg delivered'
echo '2026-09-02,deliver,GRÖSSE 0 1,,A,1,Ames,12' >> tickets.csv
expect_exit 0 "$PROGRAM" bins tickets.csv
echo '2026-09-02,deliver,GRÖSSE 1 0,,A,1,Ames,12' >> tickets.csv
expect_exit 1 "$PROGRAM" bins tickets.csv
expect_text err 'line 1000003: delivery "GRÖSSE 1 0" looks like "Größe 10" on line 11'

expect_exit 2 "$PROGRAM" bins missing
expect_text err 'no such file or folder'

expect_exit 0 "$PROGRAM" --help
expect_text out usage
