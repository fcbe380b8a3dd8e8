#!/bin/sh
# Paints the largest pictures that are allowed, with the built program, $PROGRAM. That needs 10 GB of
# memory, and takes about 35 seconds on four cores.
set -eu
folder=$(mktemp -d)
trap 'rm -r "$folder"' EXIT

# Prints a PNG's width and height.
size() { od -An -tu4 --endian=big -j16 -N8 "$1" | awk '{ print $1, $2 }'; }

"$PROGRAM" sample -o "$folder/art"
echo 'curve M -50,-50 L 1250,-50 L 1250,650 L -50,650 Z inside #f00 outside #00f' >> "$folder/art"
"$PROGRAM" render "$folder/art" -o "$folder/out.png" --width 20000 --height 12500
test "$(size "$folder/out.png")" = '20000 12500'
"$PROGRAM" preview "$folder/art" -o "$folder/out.png" --size 22360
test "$(size "$folder/out.png")" = '22360 11180'
