#!/bin/sh
# Tests the output and exit codes of the built program, $PROGRAM. It runs in an empty folder.
set -eu

# Runs a command, saves what it prints in the files out and err, and checks its exit code.
expect_exit() {
  expected_code=$1
  shift
  code=0
  "$@" > out 2> err || code=$?
  if [ "$code" != "$expected_code" ]; then
    echo "$*: expected exit code $expected_code, but got $code: $(cat err)"
    exit 1
  fi
}

expect_text() {
  grep -qF -- "$2" "$1" || { echo "expected '$2' in $1, but got: $(cat "$1")"; exit 1; }
}

printf '##\n..###\n.....#\n......##\n........##\n' > in
printf '##\n..##.\n....##\n......##\n........##\n' > expected
expect_exit 0 "$PROGRAM" in -o clean
expect_text out 'move (4,1) to (4,2)'
diff expected clean

expect_exit 0 "$PROGRAM" -o redirected < in
diff expected redirected
cat in | "$PROGRAM" -o piped > out
diff expected piped

# The image is safe under any other name, and when it comes in as standard input.
cp in original
ln -s in symbolic
ln in hard
for name in in symbolic hard; do
  expect_exit 2 "$PROGRAM" in -o "$name"
  expect_text err 'is the image itself'
  expect_exit 2 "$PROGRAM" -o "$name" < in
  expect_text err 'is the image itself'
done
diff original in

# It's safe however its text arrives, even if a script has already read a title from it.
mkfifo pipe
cp original untitled
{ echo 'A title'; cat original; } > titled
for saved in untitled titled; do
  if [ $saved = titled ]; then skip='read -r _'; else skip=true; fi
  for way in \
    "{ $skip; \"\$PROGRAM\" -o image; } < image" \
    "{ $skip; \"\$PROGRAM\" -o image; } <> image" \
    "cat image | { $skip; \"\$PROGRAM\" -o image; }" \
    "cat image | { $skip; \"\$PROGRAM\" /dev/stdin -o image; }" \
    "{ $skip; cat; } < image > pipe & \"\$PROGRAM\" pipe -o image"
  do
    cp $saved image
    expect_exit 2 sh -c "$way"
    expect_text err 'is the image itself'
    diff $saved image
  done
done

# A byte that isn't text can't be a color.
expect_exit 2 "$PROGRAM" in --ink "$(printf 'k\377')"
expect_text err --ink

expect_exit 2 "$PROGRAM" missing
expect_text err 'no such file or folder'

expect_exit 0 "$PROGRAM" --help
expect_text out usage
