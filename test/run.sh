#!/bin/sh
# Tests the output and exit codes of the built program, $PROGRAM. It runs in an empty folder.
set -eu

# Runs a command, saves what it prints in the files out and err, and checks its exit code.
expect_exit() {
  expected_code=$1
  shift
  code=0
  "$@" > out 2> err || code=$?
  if [ "$code" != "$expected_code" ]; then
    echo "$*: expected exit code $expected_code, but got $code: $(cat err)"
    exit 1
  fi
}

expect_text() {
  grep -qF -- "$2" "$1" || { echo "expected '$2' in $1, but got: $(cat "$1")"; exit 1; }
}

printf 'wing,colony,district,x1,y1,x2,y2,x3,y3\n1,a,Hills,0,0,4,0,0,3\n' > in.csv
expect_exit 0 "$PROGRAM" in.csv
expect_text out '1 wing from 1 colony'

expect_exit 2 "$PROGRAM" missing
expect_text err 'no such file or folder'

expect_exit 0 "$PROGRAM" --help
expect_text out usage

# The distances are the same wherever they go, and a link stays a link.
printf '2,a,Hills,0,0,4,0,0,4\n' >> in.csv
expect_exit 0 "$PROGRAM" in.csv --distances plain.csv
expect_text plain.csv '1,a,Hills,2,a,Hills,0.1'
ln -s linked.csv link.csv
expect_exit 0 "$PROGRAM" in.csv --distances link.csv
test -L link.csv
cmp plain.csv linked.csv
"$PROGRAM" in.csv --distances /dev/stdout | sed -n 1,2p | cmp - plain.csv

# The markings aren't overwritten under another name either.
cp in.csv original.csv
ln in.csv hard.csv
ln -s in.csv soft.csv
ln -s . here
for option in --distances --picture; do
  for name in hard.csv soft.csv here/in.csv "$PWD/in.csv"; do
    expect_exit 2 "$PROGRAM" in.csv "$option" "$name"
    expect_text err 'would overwrite the markings'
    expect_exit 2 "$PROGRAM" "$name" "$option" in.csv
    cmp in.csv original.csv
  done
done

# Nor are they if they're piped in, even as they're being saved.
for option in --distances --picture; do
  expect_exit 2 sh -c 'cat in.csv | "$PROGRAM" /dev/stdin "$0" soft.csv' "$option"
  expect_text err 'would overwrite'
  cmp in.csv original.csv
  expect_exit 2 sh -c '{ sleep 0.2; tee "late$0" < in.csv; } | "$PROGRAM" /dev/stdin "$0" "./late$0"' "$option"
  cmp "./late$option" original.csv
done

# Last season's markings aren't overwritten either, but old pictures and distances are.
{ printf '# Last season\n\n'; tr , ';' < in.csv; } > last.csv
cp last.csv original.csv
for option in --distances --picture; do
  expect_exit 2 "$PROGRAM" in.csv "$option" last.csv
  expect_text err 'would overwrite'
  test ! -s out
  cmp last.csv original.csv
done
printf 'wing_a,colony_a,district_a,wing_b,colony_b,district_b,distance\nw1,a,b,w2,a,b,0.0123\n' > old.csv
printf "<svg xmlns='http://www.w3.org/2000/svg'/>\n" > old.svg
expect_exit 0 "$PROGRAM" last.csv --distances old.csv --picture old.svg
cmp old.csv plain.csv
expect_text old.svg '</svg>'

# An output that isn't an ordinary file isn't read first, and nor is all of a huge one.
mkfifo pipe
timeout 20 cat pipe > piped.csv &
expect_exit 0 timeout 20 "$PROGRAM" in.csv --distances pipe
wait
cmp piped.csv plain.csv
echo 'An earlier run' > log
"$PROGRAM" in.csv --distances /dev/stdout >> log
expect_text log '1,a,Hills,2,a,Hills,0.1'
truncate -s 100G huge.csv
expect_exit 0 timeout 20 "$PROGRAM" in.csv --distances huge.csv
cmp huge.csv plain.csv
