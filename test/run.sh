#!/bin/sh
# Tests the output and exit codes of the built program, $PROGRAM. It runs in an empty folder.
set -eu

# Runs a command, saves what it prints in the files out and err, and checks its exit code.
expect_exit() {
  expected_code=$1
  shift
  code=0
  "$@" > out 2> err || code=$?
  if [ "$code" != "$expected_code" ]; then
    echo "$*: expected exit code $expected_code, but got $code: $(cat err)"
    exit 1
  fi
}

expect_text() {
  grep -qF -- "$2" "$1" || { echo "expected '$2' in $1, but got: $(cat "$1")"; exit 1; }
}

example=$(dirname "$0")/../example
expect_exit 0 "$PROGRAM" "$example/source.mol2" "$example/target.mol2" --table match.tsv \
  --in "$example/source.dcd" --out target.dcd
expect_text out 'Kept 8 of 14 atoms.'
[ "$(sed -n 2,9p match.tsv | cut -f 4 | tr '\n' ' ')" = '8 9 4 5 6 7 14 13 ' ]

# Converting to the same order changes nothing.
expect_exit 0 "$PROGRAM" "$example/target.mol2" "$example/target.mol2" --table same.tsv \
  --in target.dcd --out same.dcd
cmp target.dcd same.dcd

expect_exit 1 "$PROGRAM" "$example/target.mol2" "$example/source.mol2" --table match.tsv
expect_text err 'HOH (H2O) at target atom 1'

expect_exit 0 "$PROGRAM" --help
expect_text out usage

# A description may come through a pipe.
mkfifo piped.mol2
cat "$example/target.mol2" > piped.mol2 &
expect_exit 0 "$PROGRAM" "$example/source.mol2" piped.mol2 --table piped.tsv
cmp match.tsv piped.tsv

# An output that's a link is followed, a replaced file keeps its mode, and a table can be dropped.
ln -s linked.dcd link.dcd
ln -s linked.tsv link.tsv
chmod 640 same.dcd
for outputs in 'link.tsv link.dcd' '/dev/null same.dcd'; do
  expect_exit 0 "$PROGRAM" "$example/source.mol2" "$example/target.mol2" --table "${outputs% *}" \
    --in "$example/source.dcd" --out "${outputs#* }"
done
[ -L link.dcd ] && [ -L link.tsv ] && [ -n "$(find same.dcd -perm 640)" ] || exit 1
cmp target.dcd linked.dcd
cmp target.dcd same.dcd
cmp match.tsv linked.tsv

# The outputs may not meet through links, even if the file that they lead to doesn't exist yet.
mkdir folder
ln -s new.tsv new.dcd
ln -s ../new.dcd folder/chain.dcd
ln -s "$PWD/folder/../new.tsv" absolute.dcd
for outputs in 'new.tsv new.dcd' 'new.dcd new.tsv' 'new.tsv folder/chain.dcd' \
  'absolute.dcd new.dcd'; do
  expect_exit 2 "$PROGRAM" "$example/source.mol2" "$example/target.mol2" --table "${outputs% *}" \
    --in "$example/source.dcd" --out "${outputs#* }"
  expect_text err 'would overwrite'
  [ ! -e new.tsv ] || exit 1
done

# A part that's added again is there twice, even if the summary is lost, and the run says so.
add_part() {
  "$PROGRAM" "$example/source.mol2" "$example/target.mol2" --table match.tsv \
    --in "$example/source.dcd" --append --out "$1"
}
add_part_unheard() { add_part "$1" > /dev/full; }
expect_exit 0 add_part same.dcd
expect_text out 'Frames added: 3. Frames in all: 6.'
expect_exit 3 add_part_unheard same.dcd
expect_text err 'If it was, the recording has 9 frames'
expect_exit 0 add_part same.dcd
expect_text out 'Frames in all: 12.'
[ -n "$(find same.dcd -perm 640)" ] || exit 1

# Frames can only be added to a file.
mkfifo piped.dcd
for name in piped.dcd folder /dev/null; do
  expect_exit 2 add_part $name
  expect_text err $name
done

# An input may be a link.
ln -s "$example/source.mol2" source.mol2
expect_exit 0 "$PROGRAM" source.mol2 "$example/target.mol2" --table new.tsv
[ ! -s err ] || { cat err; exit 1; }
