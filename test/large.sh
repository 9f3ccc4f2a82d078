#!/bin/sh
# Runs the built program on designs that are far larger than a real scooter's.
set -eu

# Prints a design whose frame is a chain of $1 points, 10 mm apart. Each has a lamp that draws 1 mA,
# and the first has the battery too. The first $2 lamps are options, with a model for each mix.
design() {
  awk -v points="$1" -v options="$2" 'BEGIN {
    print "gauge 0.5mm2 5A\ngauge 50mm2 200A\nslack pin 25mm\nslack splice 10mm"
    print "signal 12V red\nsignal GND black"
    for (i = 1; i < points; i++) print "path P" (i - 1) " P" i " 10mm"
    print "connector BAT at P0 housing X\npin 1 12V\npin 2 GND"
    print "equipment battery\nsupplies BAT.1 BAT.2\nstandard battery"
    for (i = 0; i < points; i++) {
      print "connector C" i " at P" i " housing X\npin 1 12V\npin 2 GND"
      print "equipment E" i "\ndraws 0.001A C" i ".1 C" i ".2"
      if (i >= options) print "standard E" i
    }
    for (mix = 0; mix < 2 ^ options; mix++) {
      line = "model M" mix
      for (i = 0; i < options; i++) if (int(mix / 2 ^ i) % 2) line = line " E" i
      print line
    }
  }'
}

# Each signal has 99,999 splices and 100,001 pins, and runs along 999,990 mm of frame.
design 100000 0 > long
"$PROGRAM" long > out
total=$((2 * (999990 + 100001 * 25 + 99999 * 3 * 10)))
grep -q "^H1  *100001  *199998  *399998  *$total  M0\$" out
grep -q '^W.* 12V .* 50  *35  S1  *BAT\.1 .* 100$' out

design 40 12 > many
"$PROGRAM" many > out
test "$(grep -c '^=== H' out)" -eq 4096

# 12V has a fuse at each end of each path, so each adds a wire and two slacks to the long design.
awk 'BEGIN {
  print "slack fuse 20mm\nrating 5A carries 4A\nrating 125A carries 100A"
  for (i = 1; i < 100000; i++) {
    print "fuse 12V at P" (i - 1) " toward P" i "\nfuse 12V at P" i " toward P" (i - 1)
  }
}' > fuses
awk '{ print } /^supplies/ { print "fused 150A BAT.1" }' long > fused
"$PROGRAM" fused fuses > out
grep -q "^H1  *100001  *199998  *599996  *$((total + 199998 * 2 * 20))  M0\$" out
grep -q '^W.* 12V .* 50  *35  S1  *BAT\.1 .* 100  *150$' out
grep -q '^F191998  *12V  *P95999  *P95998  *125  *4\.001  W' out
grep -q '^F191999  *12V  *P95999  *P96000  *5  *4  W' out

# One more fuse is beyond the last lamp.
printf 'path P99999 end 10mm\nfuse 12V at P99999 toward end\n' > stray
code=0
"$PROGRAM" fused fuses stray > out 2> err || code=$?
test "$code" = 1
test ! -s out
grep -q 'stray:2: the fuse at P99999 toward end could never be fitted' err

# Every other path names 50mm2. Both signals' wires on the last path take it, but not on the one before.
awk '/^path/ && ++paths % 2 { $0 = $0 " size 50mm2" } { print }' long > sized
"$PROGRAM" sized > out
grep -q "^H1  *100001  *199998  *399998  *$total  M0\$" out
test "$(grep -c '^W.* 50  *45  S[0-9]*  *C99999\.[12] .* 0\.001$' out)" -eq 2
test "$(grep -c '^W.* 0\.5  *30  S.* 0\.002$' out)" -eq 2
