#!/bin/sh
# Tests the output and exit codes of the built program, $PROGRAM. It runs in an empty folder.
set -eu

# Runs a command, saves what it prints in the files out and err, and checks its exit code.
expect_exit() {
  expected_code=$1
  shift
  code=0
  "$@" > out 2> err || code=$?
  if [ "$code" != "$expected_code" ]; then
    echo "$*: expected exit code $expected_code, but got $code: $(cat err)"
    exit 1
  fi
}

expect_text() {
  grep -qF -- "$2" "$1" || { echo "expected '$2' in $1, but got: $(cat "$1")"; exit 1; }
}

cat > design <<'END'
color . ivory
color # navy
A #.
B ..
C .#
D ##
threading SZ
motif
.#
..
#.
END
expect_exit 0 "$PROGRAM" design band
expect_text band/chart.txt 'Row 3'

# A file's name needn't be UTF-8, or fit on a line. Its title has to survive arranged.txt too.
odd_name=$(printf ' \351cru\nbelt .txt')
cp design "$odd_name"
expect_exit 0 "$PROGRAM" "./$odd_name" odd --arrange
test "$(head -n 1 odd/chart.txt)" = '?cru?belt'
expect_exit 0 "$PROGRAM" odd/arranged.txt again
for file in band.svg chart.svg chart.txt compromises.txt; do cmp "odd/$file" "again/$file"; done

expect_exit 2 "$PROGRAM" missing band
expect_text err 'no such file or folder'

# A link in the folder is another way to reach the design.
mkdir linked
cp design linked/mine
ln -s mine linked/chart.txt
expect_exit 2 "$PROGRAM" linked/mine linked
cmp design linked/mine
mv linked/chart.txt linked/arranged.txt
expect_exit 2 "$PROGRAM" linked/mine linked --arrange
cmp design linked/mine

# A design may be linked from the output folder, by itself or by its folder.
mkdir library belt
cp design library/hearts.txt
ln -s ../library/hearts.txt belt/design.txt
ln -s ../library belt/designs
for name in design designs/hearts; do
  expect_exit 0 "$PROGRAM" "belt/$name.txt" belt
  test "$(head -n 1 belt/chart.txt)" = "${name#*/}"
  cmp band/band.svg belt/band.svg
done

expect_exit 0 "$PROGRAM" design "$PWD/dotted/."
diff -r band dotted

# Only a run that arranges minds a link named arranged.txt, wherever that leads.
for target in mine nowhere ../design; do
  rm -rf five
  mkdir five
  echo notes > five/mine
  ln -s "$target" five/arranged.txt
  expect_exit 3 "$PROGRAM" design five --arrange
  expect_text err arranged.txt
  test "$(ls -A five | tr '\n' ' ')" = 'arranged.txt mine '
  expect_exit 0 "$PROGRAM" design five
  test "$(readlink five/arranged.txt)" = "$target"
  test "$(cat five/mine)" = notes
done

expect_exit 0 "$PROGRAM" --help
expect_text out usage
