Two-axle: CROSS ALONE once reloaded
  take off generator: 1 of 1 (900 kg each, at 5.6 m)
  checked again with axles 6,386 + 10,714 = 17,100 kg, 2.5 m wide:
    Mill Creek: cross alone
    Gorge: cross normally

Three-axle: CROSS NORMALLY once reloaded
  put on generator: 1 at 2 m (900 kg each, from Two-axle at 5.6 m)
  checked again with axles 6,865 + 6,017 + 6,018 = 18,900 kg, 2.5 m wide:
    Mill Creek: cross normally
    Gorge: cross normally

Cargo: 20,000 of 20,000 kg goes, and 0 kg is left behind
