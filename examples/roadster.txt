# A made-up roadster. The customer wants a shorter final drive and larger wheels.
title: Roadster: 4.78 final drive on 16-inch wheels
hills: 5% 10% 20%

[present]
torque: Nm
  1500 116
  2000 132
  2500 143
  3000 151
  3500 157
  4000 162
  4500 164
  5000 161
  5500 153
  6000 141
  6500 124
  7000 103
  7400 85
rev limit: 7200
gears: 3.76 2.27 1.65 1.26 1.00 0.84
final drive: 3.63
tire: 195/50R15
weight: 1180 kg
drag coefficient: 0.38
frontal area: 1.75 m2

[proposed]
final drive: 4.78
tire: 205/50R16
