#!/bin/sh
# Runs the built program, $PROGRAM, in an empty folder.
set -eu

# Takes an exit code and then the arguments. Standard error is left in the file `message`.
exits_with() {
  expected=$1
  shift
  code=0
  "$PROGRAM" "$@" 2> message || code=$?
  [ $code -eq "$expected" ]
}

# The whole film, at a small size. Each frame has 13 bytes of header and 96 by 54 pixels.
"$PROGRAM" film frames --width 96
[ "$(ls frames | wc -l)" -eq 1680 ]
[ "$(cat frames/*.ppm | wc -c)" -eq $((1680 * (13 + 96 * 54 * 3))) ]

# Another run prints the same frames.
"$PROGRAM" film - --width 96 --every 100 > printed
cat frames/??00.ppm | cmp - printed

# A frame that's painted alone is the same as in the run, however late in a batch it comes.
for number in 1 247 870 1679; do
  "$PROGRAM" frame $number --width 96 | cmp - "frames/$(printf %04d $number).ppm"
done

# The busiest frame, at the largest size.
"$PROGRAM" frame 870 --width 7680 > large.ppm
[ "$(head -n 2 large.ppm | tr '\n' ' ')" = "P6 7680 4320 " ]
[ "$(wc -c < large.ppm)" -eq $((17 + 7680 * 4320 * 3)) ]

# The soundtrack is a 16-bit mono WAV at 24,000 samples a second, and lasts the film's 140 seconds.
"$PROGRAM" sound -o walk.wav
[ "$(wc -c < walk.wav)" -eq $((44 + 140 * 24000 * 2)) ]
header=52494646248a660057415645666d74201000000001000100c05d000080bb00000200100064617461008a6600
[ "$(head -c 44 walk.wav | od -An -v -tx1 | tr -d ' \n')" = "$header" ]

# Another run prints the same sound, and no walk is silent.
"$PROGRAM" sound | cmp - walk.wav
for week in 0 1 2 3 4 5 6; do
  [ "$(tail -c +$((45 + week * 960000)) walk.wav | head -c 960000 | tr -d '\0' | wc -c)" -gt 480000 ]
done

# Giving back what `aid` prints changes no byte of any output.
"$PROGRAM" aid > usual.txt
"$PROGRAM" film - --width 96 --aid usual.txt > given
cat frames/*.ppm | cmp - given
"$PROGRAM" sound --aid usual.txt | cmp - walk.wav
for command in aid chart diary sheet 'sheet --at 100'; do
  "$PROGRAM" $command > printed
  "$PROGRAM" $command --aid usual.txt | cmp - printed
done

# The same holds for the longest and loudest fitting that there can be.
printf '# ten weeks\n1 10 67 61 58\n\n2\t10 10 21 10\n10 10 10 10 10 # at last\n' > long.txt
"$PROGRAM" aid --aid long.txt > again.txt
for command in aid chart diary sheet 'film - --width 96 --every 7' sound; do
  "$PROGRAM" $command --aid long.txt > printed
  "$PROGRAM" $command --aid again.txt | cmp - printed
done

# Its soundtrack lasts for 200 seconds, and it has 2,400 frames.
[ "$(wc -c < printed)" -eq $((44 + 200 * 24000 * 2)) ]
"$PROGRAM" film long --aid long.txt --width 16
[ "$(ls long | wc -l)" -eq 2400 ]

# The largest sheet has eleven pictures in six rows, with gaps of 160 pixels.
size=$("$PROGRAM" sheet --at 0 --aid long.txt --width 7680 | wc -c)
[ "$size" -eq $((19 + (2 * 7680 + 3 * 160) * (6 * 4320 + 7 * 160) * 3)) ]

# A wrong week or a refused fitting doesn't even make the folder.
head -n 3 again.txt > short.txt
for options in '--week 8' '--week 11 --aid long.txt' '--aid short.txt'; do
  exits_with 2 film refused $options
  [ ! -e refused ]
done

# No name for the fitting is saved over, and nor is a frame that's a link to it.
mkdir linked
cp usual.txt mine.txt
ln -s mine.txt soft
ln mine.txt linked/0100.ppm
ln -s ../mine.txt linked/0240.ppm
exits_with 2 sound --aid mine.txt -o soft
exits_with 2 frame 0 --aid /dev/stdin -o mine.txt < mine.txt
exits_with 2 film linked --aid soft --week 1
exits_with 1 film linked --aid mine.txt --every 240
[ "$(ls linked | wc -l)" -eq 2 ]
cmp mine.txt usual.txt

# A fitting can still come down a pipe, and a picture go down one.
"$PROGRAM" aid | "$PROGRAM" frame 1 --width 96 --aid /dev/stdin -o /dev/stdout | cmp - frames/0001.ppm

# The usual film is refused by the longest one's folder, which stays as it was.
cat long/*.ppm > before
exits_with 2 film long --week 1 --width 32
grep -q 1680.ppm message
cat long/*.ppm | cmp - before
