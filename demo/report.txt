Two-axle: DO NOT CROSS
  axles 6,086 + 11,914 = 18,000 kg, 2.5 m wide
  Mill Creek: do not cross
    worst bending 175.255 kN·m, with axle 2 at 3 m of 6 m
    over the normal limits: bending 175.255 > 140 kN·m, axle 11,914 > 10,000 kg
    over the alone limits: bending 175.255 > 165 kN·m
  Gorge: cross alone
    worst bending 937.492 kN·m, with axle 2 at 11.29 m of 24 m
    over the normal limits: axle 11,914 > 11,000 kg
  To cross every bridge at least alone, remove 900 kg:
    generator: 1 of 1 (900 kg each, at 5.6 m)
    checked again with axles 6,386 + 10,714 = 17,100 kg:
      Mill Creek: cross alone
      Gorge: cross normally
  To cross every bridge normally, remove 2,100 kg:
    rice: 3 of 160 (50 kg each, at 3 m)
    water tank: 1 of 2 (1,050 kg each, at 4.4 m)
    generator: 1 of 1 (900 kg each, at 5.6 m)
    checked again with axles 6,393 + 9,507 = 15,900 kg:
      Mill Creek: cross normally
      Gorge: cross normally

Three-axle: CROSS NORMALLY
  axles 6,357 + 5,821 + 5,822 = 18,000 kg, 2.5 m wide
  Mill Creek: cross normally
    worst bending 133.64 kN·m, with axle 3 at 2.65 m of 6 m
  Gorge: cross normally
    worst bending 899.16 kN·m, with axle 2 at 11.538 m of 24 m
