#!/bin/sh
# Tests the exit codes and the standard streams of the built program, $PROGRAM.
set -eu

printf 'canvas 8 2 curve M 4 0 L 4 2 left #f00 right #00f\n' > drawing
"$PROGRAM" render drawing -o file.png
"$PROGRAM" render - -o - < drawing > piped.png
cmp file.png piped.png

ln -s drawing link
code=0
"$PROGRAM" render drawing -o link 2> err || code=$?
test "$code" = 2
grep -q 'would overwrite the drawing' err

cp drawing kept
code=0
"$PROGRAM" render - -o drawing < drawing 2> err || code=$?
test "$code" = 2
cmp drawing kept
"$PROGRAM" render - -o file.png < drawing
cmp file.png piped.png

# No command overwrites its drawing, however that reaches it.
for command in render preview mirror; do
  for way in '"$0" $1 drawing -o drawing' \
    '"$0" $1 - -o drawing < drawing' \
    '"$0" $1 - -o drawing <> drawing' \
    '"$0" $1 /dev/stdin -o drawing < drawing' \
    'cat drawing | "$0" $1 - -o drawing' \
    'cat drawing | "$0" $1 - -o link' \
    'cat drawing | "$0" $1 /dev/stdin -o drawing'; do
    code=0
    sh -c "$way" "$PROGRAM" $command 2> err || code=$?
    cmp drawing kept
    test "$code" = 2
    grep -q 'would overwrite' err
  done
done

# A copy isn't the drawing, and standard output can be named.
cp drawing copy
"$PROGRAM" mirror drawing -o copy
cat drawing | "$PROGRAM" render - -o /dev/stdout > piped.png
cmp file.png piped.png

"$PROGRAM" --help | grep -q usage
