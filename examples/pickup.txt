# A made-up diesel pickup, in US units. The dynamometer run was short, so 1st to 2nd gets a warning.
title: Pickup: 37-inch tires and a camper
units: us
hills: 6% 15%

[present]
torque: lb-ft
  1700 410
  1900 450
  2100 460
  2400 440
  2700 395
  2900 340
  3050 240
rev limit: 3200
gears: 5.63 2.94 1.94 1.31 1.00 0.73
final drive: 3.73
tire: LT265/70R17
weight: 6800 lb
drag coefficient: 0.48
frontal area: 36 ft2

[proposed]
tire: 37x12.50R17
weight: 9200 lb
drag coefficient: 0.6
frontal area: 48 ft2
rolling resistance: 0.016
