#!/bin/sh
# Paints the largest pictures that are allowed, in layers, with the built program, $PROGRAM. That
# needs 10 GB of memory, and takes several minutes on four cores.
set -eu
folder=$(mktemp -d)
trap 'rm -r "$folder"' EXIT

# Prints a PNG's width and height.
size() { od -An -tu4 --endian=big -j16 -N8 "$1" | awk '{ print $1, $2 }'; }

"$PROGRAM" sample -o "$folder/art"
echo 'layer tint candy curve M 90,90 L 900,200 L 300,500 Z inside #f00 clear outside clear soft 9' >> "$folder/art"
echo 'layer tips within tint curve M 400,0 L 500,600 left #80f right clear soft 2' >> "$folder/art"
"$PROGRAM" render "$folder/art" -o "$folder/out.png" --width 20000 --height 12500
test "$(size "$folder/out.png")" = '20000 12500'
"$PROGRAM" preview "$folder/art" -o "$folder/out.png" --size 22360 --only tint
test "$(size "$folder/out.png")" = '22360 11180'
"$PROGRAM" preview "$folder/art" -o "$folder/out.png" --size 22360 --only tips
test "$(size "$folder/out.png")" = '22360 11180'
