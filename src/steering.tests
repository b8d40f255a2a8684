// The share of its weight that a truck needs in front, and what that does to the advice.
import ./clearance { WouldTip, assess }
import ./report { convoy_report, report_on }
import ./samples { RouteSketch, TruckSketch, limits, lorry, rated }
import ./trucks { Cargo, Truck }

const ford_bridge = rated("Ford Bridge", 20, limits(560, 13_000), limits(700, 13_000))

fn tank_and_generator() -> Truck {
  tank = Cargo { name: "water tank", each_kg: 4000, at_m: 1 }
  Truck { ..lorry([tank, Cargo { name: "generator", each_kg: 5900, at_m: 6 }]), name: "Flatbed" }
}

test "exactly 20% in front is enough to steer, and a truck with less is told so" {
  rice = lorry([Cargo { name: "rice", count: 120, each_kg: 50, at_m: 4 }])
  exact = Truck { ..rice, name: "Exact", empty_axle_kg: [2000, 2000] }
  under = Truck { ..rice, name: "Just under", empty_axle_kg: [2000, 2001] }
  expect convoy_report([exact, under], ford_bridge) == """
    Exact: CROSS NORMALLY
      axles 2,000 + 8,000 = 10,000 kg, 2.5 m wide
      Ford Bridge: cross normally
        worst bending 451.891 kN·m, with axle 2 at 9.6 m of 20 m

    Just under: CROSS NORMALLY
      axles 2,000 + 8,001 = 10,001 kg, 2.5 m wide
      too light in front to steer: 2,000 of 10,001 kg is under 20%
      Ford Bridge: cross normally
        worst bending 451.94 kN·m, with axle 2 at 9.6 m of 20 m

    """
}

test "both axles of a twin steer count toward a truck's own least share" {
  truck = Truck {
    ..lorry([Cargo { name: "flour", count: 200, each_kg: 50, at_m: 5 }]),
    name: "Twin steer",
    axle_spacings_m: [1.8, 3, 1.4],
    front_axles: 2,
    empty_axle_kg: [3000, 2900, 2000, 2000],
    least_front_percent: 35,
  }

  strict = Truck { ..truck, name: "Twin steer, strict", least_front_percent: 36 }
  expect convoy_report([truck, strict], rated("Gorge", 24, limits(1200, 9000))) == """
    Twin steer: CROSS NORMALLY
      axles 3,543 + 3,444 + 6,456 + 6,457 = 19,900 kg, 2.5 m wide
      Gorge: cross normally
        worst bending 994.259 kN·m, with axle 3 at 11.54 m of 24 m

    Twin steer, strict: CROSS NORMALLY
      axles 3,543 + 3,444 + 6,456 + 6,457 = 19,900 kg, 2.5 m wide
      too light in front to steer: 6,987 of 19,900 kg is under 36%
      Gorge: cross normally
        worst bending 994.259 kN·m, with axle 3 at 11.54 m of 24 m

    """
}

test "the advice doesn't lift the weight off the front axle" {
  expect report_on(tank_and_generator(), [ford_bridge]) == """
    Flatbed: CROSS ALONE
      axles 3,050 + 11,850 = 14,900 kg, 2.5 m wide
      Ford Bridge: cross alone
        worst bending 672 kN·m, with axle 2 at 9.591 m of 20 m
        over the normal limits: bending 672 > 560 kN·m
      To cross every bridge normally, remove 5,900 kg:
        generator: 1 of 1 (5,900 kg each, at 6 m)
        checked again with axles 6,000 + 3,000 = 9,000 kg:
          Ford Bridge: cross normally

    """
}

test "with a least share of 0 steering never matters, and with too much no unloading will do" {
  fussy = Truck { ..tank_and_generator(), name: "Fussy", least_front_percent: 67 }
  convoy = [Truck { ..tank_and_generator(), least_front_percent: 0 }, fussy]
  expect convoy_report(convoy, ford_bridge) == """
    Flatbed: CROSS ALONE
      axles 3,050 + 11,850 = 14,900 kg, 2.5 m wide
      Ford Bridge: cross alone
        worst bending 672 kN·m, with axle 2 at 9.591 m of 20 m
        over the normal limits: bending 672 > 560 kN·m
      To cross every bridge normally, remove 4,000 kg:
        water tank: 1 of 1 (4,000 kg each, at 1 m)
        checked again with axles 50 + 10,850 = 10,900 kg:
          Ford Bridge: cross normally

    Fussy: CROSS ALONE
      axles 3,050 + 11,850 = 14,900 kg, 2.5 m wide
      too light in front to steer: 3,050 of 14,900 kg is under 67%
      Ford Bridge: cross alone
        worst bending 672 kN·m, with axle 2 at 9.591 m of 20 m
        over the normal limits: bending 672 > 560 kN·m
      No unloading lets it cross every bridge normally.

    """
}

test "a truck that can't steer as it was entered is unloaded until it can" {
  maize = Cargo { name: "maize", count: 30, each_kg: 50, at_m: 1 }
  pump = Cargo { name: "pump", each_kg: 4000, at_m: 5.9 }
  truck = Truck { ..lorry([maize, pump]), name: "Tail-heavy", empty_axle_kg: [2000, 1500] }
  expect report_on(truck, [rated("Long Span", 20, limits(370, 13_000), limits(400, 13_000))]) == """
    Tail-heavy: DO NOT CROSS
      axles 1,225 + 7,775 = 9,000 kg, 2.5 m wide
      too light in front to steer: 1,225 of 9,000 kg is under 20%
      Long Span: do not cross
        worst bending 417.6 kN·m, with axle 2 at 9.728 m of 20 m
        over the normal limits: bending 417.6 > 370 kN·m
        over the alone limits: bending 417.6 > 400 kN·m
      To cross every bridge at least alone, remove 4,000 kg:
        pump: 1 of 1 (4,000 kg each, at 5.9 m)
        checked again with axles 3,125 + 1,875 = 5,000 kg:
          Long Span: cross normally
      To cross every bridge normally, remove 4,000 kg:
        pump: 1 of 1 (4,000 kg each, at 5.9 m)
        checked again with axles 3,125 + 1,875 = 5,000 kg:
          Long Span: cross normally

    """
}

test "steering may take more sacks off than the bridge does" {
  rice = Cargo { name: "rice", count: 150, each_kg: 50, at_m: 4 }
  truck = Truck { ..lorry([rice]), name: "Sacks", empty_axle_kg: [2000, 2000] }
  expect report_on(truck, [rated("Culvert", 3, limits(100, 7500), limits(100, 9000))]) == """
    Sacks: DO NOT CROSS
      axles 2,000 + 9,500 = 11,500 kg, 2.5 m wide
      too light in front to steer: 2,000 of 11,500 kg is under 20%
      Culvert: do not cross
        worst bending 69.873 kN·m, with axle 2 at 1.5 m of 3 m
        over the normal limits: axle 9,500 > 7,500 kg
        over the alone limits: axle 9,500 > 9,000 kg
      To cross every bridge at least alone, remove 1,500 kg:
        rice: 30 of 150 (50 kg each, at 4 m)
        checked again with axles 2,000 + 8,000 = 10,000 kg:
          Culvert: cross alone
      To cross every bridge normally, remove 2,000 kg:
        rice: 40 of 150 (50 kg each, at 4 m)
        checked again with axles 2,000 + 7,500 = 9,500 kg:
          Culvert: cross normally

    """
}

test "a driver who follows any advice can steer, however soon the search stops" (
  sketch: TruckSketch,
  has_sacks: Bool,
  way: RouteSketch,
  search_steps: u8,
) {
  truck = sketch.with_sacks_or_pieces(has_sacks)
  clearance = assess(truck, way.route_for(truck), search_steps) catch WouldTip {} { return }
  for advice in clearance.advice {
    offer = advice.unloading else continue
    var lighter = copy truck
    for at, count in offer.removed { lighter.cargo[at].count -= count }

    axles = lighter.axles() else panic("the lighter truck tips")
    front_kg = axles.first_items(truck.front_axles).sum(axle => axle.kg)
    expect 100 * front_kg / lighter.total_kg() >= truck.least_front_percent
  }
}
