#!/bin/sh
# Draws a reading for every possible rpm, in 18 gears, for two setups.
set -eu

{
  printf '[present]\ntorque: Nm\n'
  awk 'BEGIN { for (rpm = 0; rpm <= 50000; rpm++) print rpm, 300 - rpm / 250 }'
  cat <<END
rev limit: 50000
gears: 14.4 12.3 8.6 7.3 6.1 5.2 4.4 3.7 3.2 2.7 2.3 1.9 1.6 1.4 1.2 1 0.86 0.73
final drive: 30
tire: 295/80R22.5
weight: 36000 kg
drag coefficient: 0.6
frontal area: 10 m2
[proposed]
final drive: 36
END
} > truck.txt

"$PROGRAM" truck.txt -o chart.svg
for role in present proposed; do
  test "$(grep -c "class=\"gear $role\"" chart.svg)" = 18
  test "$(grep -c "class=\"mark shift $role\"" chart.svg)" = 17
  test "$(grep -c "class=\"mark top-speed $role\"" chart.svg)" = 1
done

# These gears span about a hundred million steps of speed, and hold none of them.
sed -e '/^[0-9]/s/ .*/ 1/' -e 's/^final drive.*/final drive: 0.1/' -e 's/^gears.*/gears: 0.2 0.1/' \
  truck.txt > stuck.txt
timeout 20 "$PROGRAM" stuck.txt --text > stuck.out
test "$(grep -c 'No gear can hold any speed' stuck.out)" = 8

# Every cruising speed at once, in the chart and as text.
{ echo "cruise: $(seq -s ' ' 500) km/h"; cat truck.txt; } > cruise.txt
"$PROGRAM" cruise.txt -o cruise.svg
"$PROGRAM" cruise.txt --text > cruise.out
test "$(grep -c '>Cruising at ' cruise.svg)" = 500
test "$(grep -c '^Cruising at ' cruise.out)" = 500
test "$(grep -c 'class="cruise"' cruise.svg)" = 500
test "$(grep -c 'class="label cruise"' cruise.svg)" = 500

# The finest dial, on top of all that.
{ echo 'tachometer: 10'; cat cruise.txt; } > dial.txt
"$PROGRAM" dial.txt -o dial.svg
"$PROGRAM" dial.txt --text > dial.out
test "$(grep -c '>Shift at [0-9,]*0 rpm ' dial.svg)" = 34
test "$(grep -c ': Shift at [0-9,]*0 rpm ' dial.out)" = 34
