#!/bin/sh
# Sails the demo's whole voyage, and checks its totals with the shell's own arithmetic.
set -e

stet build demo/main.stet -o tmp/voyage
timeout 30 tmp/voyage > tmp/voyage.txt
cat tmp/voyage.txt

grep -qx 'Saved after 58,752,000 readings:' tmp/voyage.txt
[ "$(grep -c ' 0 m  ' tmp/voyage.txt)" -eq 10 ]

pulses=$(awk '/^Land the cable.* m$/ { gsub(",", ""); print $4 }' tmp/voyage.txt)
[ "$pulses" -gt 5000000000 ]
metres=$((pulses * 12566371 / 10000000000))
remainder=$((pulses * 12566371 % 10000000000))
grep -q "^{\"metres\":$metres,.*\"remainder\":$remainder}}\$" tmp/voyage.txt

# The cable's rows, each as its leg, the type that it ends on, its pulses and its metres.
grep -E '  (armoured|thin)  ' tmp/voyage.txt | sed -E 's/,//g; s/  +/|/g' > tmp/voyage_cable.txt
[ "$(wc -l < tmp/voyage_cable.txt)" -eq 10 ]
grep -q '^Haul back over the splice|thin|' tmp/voyage_cable.txt

# The thin cable runs from the end of the first shelf to the end of the last leg in deep water.
thin_from=$(grep '^Plough the shelf|' tmp/voyage_cable.txt | cut -d '|' -f 3)
thin_to=$(grep '^Lay in deep water|' tmp/voyage_cable.txt | tail -n 1 | cut -d '|' -f 3)
while IFS='|' read -r _ _ pulses metres; do
  thin=$((pulses < thin_from ? 0 : (pulses < thin_to ? pulses : thin_to) - thin_from))
  [ "$metres" -eq $(((thin * 12619778 + (pulses - thin) * 12723450) / 10000000000)) ]
done < tmp/voyage_cable.txt
