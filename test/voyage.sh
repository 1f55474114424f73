#!/bin/sh
# Sails the demo's whole voyage, and checks its totals with the shell's own arithmetic.
set -e

stet build demo/main.stet -o tmp/voyage
timeout 30 tmp/voyage > tmp/voyage.txt
cat tmp/voyage.txt

grep -qx 'Saved after 57,744,000 readings:' tmp/voyage.txt
[ "$(grep -c ' 0 m  ' tmp/voyage.txt)" -eq 8 ]

pulses=$(awk '/^Land the cable/ { gsub(",", ""); print $4 }' tmp/voyage.txt)
[ "$pulses" -gt 5000000000 ]
metres=$((pulses * 12566371 / 10000000000))
remainder=$((pulses * 12566371 % 10000000000))
grep -q "^{\"metres\":$metres,.*\"remainder\":$remainder}}\$" tmp/voyage.txt
