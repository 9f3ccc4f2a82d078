#!/bin/sh
# Runs the built program on designs that are far larger than a real scooter's.
set -eu

# Prints a design whose frame is a chain of $1 points, 10 mm apart. Each has a lamp that draws 1 mA,
# and the first has the battery too. The first $2 lamps are options, with a model for each mix.
design() {
  awk -v points="$1" -v options="$2" 'BEGIN {
    print "gauge 0.5mm2 5A\ngauge 50mm2 200A\nslack pin 25mm\nslack splice 10mm"
    print "signal 12V red\nsignal GND black"
    for (i = 1; i < points; i++) print "path P" (i - 1) " P" i " 10mm"
    print "connector BAT at P0 housing X\npin 1 12V\npin 2 GND"
    print "equipment battery\nsupplies BAT.1 BAT.2\nstandard battery"
    for (i = 0; i < points; i++) {
      print "connector C" i " at P" i " housing X\npin 1 12V\npin 2 GND"
      print "equipment E" i "\ndraws 0.001A C" i ".1 C" i ".2"
      if (i >= options) print "standard E" i
    }
    for (mix = 0; mix < 2 ^ options; mix++) {
      line = "model M" mix
      for (i = 0; i < options; i++) if (int(mix / 2 ^ i) % 2) line = line " E" i
      print line
    }
  }'
}

# Each signal has 99,999 splices and 100,001 pins, and runs along 999,990 mm of frame.
design 100000 0 > long
"$PROGRAM" long > out
total=$((2 * (999990 + 100001 * 25 + 99999 * 3 * 10)))
grep -q "^H1  *100001  *199998  *399998  *$total  M0\$" out
grep -q '^W.* 12V .* 50  *35  S1  *BAT\.1 .* 100$' out

design 40 12 > many
"$PROGRAM" many > out
test "$(grep -c '^=== H' out)" -eq 4096
