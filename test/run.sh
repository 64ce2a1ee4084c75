#!/bin/sh
# Tests the output and exit codes of the built program, $PROGRAM. It runs in an empty folder.
set -eu

# Runs a command, saves what it prints in the files out and err, and checks its exit code.
expect_exit() {
  expected_code=$1
  shift
  code=0
  "$@" > out 2> err || code=$?
  if [ "$code" != "$expected_code" ]; then
    echo "$*: expected exit code $expected_code, but got $code: $(cat err)"
    exit 1
  fi
}

expect_text() {
  grep -qF -- "$2" "$1" || { echo "expected '$2' in $1, but got: $(cat "$1")"; exit 1; }
}

sample=$(dirname "$0")/../examples/failed-job.lhe

expect_exit 1 "$PROGRAM" "$sample"
expect_text err 'events: 3 read, 2 kept'
expect_text err 'incomplete: 1'
mv out slim.lhe

# What it wrote passes its own checks, and has nothing left to remove.
expect_exit 0 "$PROGRAM" < slim.lhe
cmp slim.lhe out

# README.md's example of choosing weights.
expect_exit 0 "$PROGRAM" "$(dirname "$sample")/weights.lhe" --weight-group scale --weight 10
expect_text err 'weights in kept events: 10 read, 6 kept'

# README.md's example of sorting.
expect_exit 0 "$PROGRAM" "$(dirname "$sample")/unsorted.lhe" --sort --keep 23
sed -n '8,12p' out | cut -c 1-10 > lines
printf '%s\n' '  2 -1 0 0' ' -2 -1 0 0' ' 23  2 1 2' ' 11  1 3 3' '-11  1 3 3' | cmp - lines

# The input is protected even when it has another name, or none.
cp "$sample" in.lhe
ln -s in.lhe link.lhe
ln in.lhe hard.lhe
for input in in.lhe link.lhe '< in.lhe' '- <> in.lhe' '/dev/stdin < in.lhe'; do
  for way in '-o' '>>' '1<>' '-o /dev/stdout >>'; do
    for output in in.lhe link.lhe hard.lhe; do
      expect_exit 2 sh -c "\"\$PROGRAM\" $input $way $output"
      expect_text err 'the input'
      cmp "$sample" in.lhe
    done
  done
done

# Like a terminal, this device may be on both sides.
expect_exit 2 sh -c '"$PROGRAM" < /dev/null > /dev/null'
expect_text err 'the input is empty'

cat in.lhe | expect_exit 1 "$PROGRAM" -o piped.lhe
cmp slim.lhe piped.lhe

expect_exit 2 "$PROGRAM" missing
expect_text err 'no such file or folder'

expect_exit 0 "$PROGRAM" --help
expect_text out usage
