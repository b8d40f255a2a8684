import ./clearance { assess }
import ./samples { crate, deck, girder, lorry, unrated }

fn report(truck: Truck, route: Route, search_steps: Size = 1000) -> Text {
  describe(truck, route, assess(truck, route, search_steps))
}

test "a refusal gives its reasons and the cargo to remove" {
  expect report(lorry([crate(500, 0), crate(8000, 4)]), [deck(3000, 9000)]) == """
    lorry: DO NOT CROSS
      axles 3,500 + 10,000 = 13,500 kg, 2.5 m wide
      deck: do not cross
        worst bending 98.067 kN·m, with axle 2 at 2 m of 4 m
        over the normal limits: axle 10,000 > 3,000 kg
        over the alone limits: axle 10,000 > 9,000 kg
      To cross every bridge at least alone, remove 8,000 kg:
        crate: 1 of 1 (8,000 kg each, at 4 m)
        checked again with axles 3,500 + 2,000 = 5,500 kg:
          deck: cross alone
      To cross every bridge normally, remove 8,500 kg:
        crate: 1 of 1 (500 kg each, at 0 m)
        crate: 1 of 1 (8,000 kg each, at 4 m)
        checked again with axles 3,000 + 2,000 = 5,000 kg:
          deck: cross normally

    """
}

test "a missing rating, missing limits and too much width are named" {
  text = report(Truck { ..lorry([]), width_m: 4.2 }, [unrated(), girder(1000)])
  expect text.contains("    the bridge has no rating\n")
  expect text.contains("width 4.2 > 4 m\n    the bridge has no alone limits\n")
  expect text.contains("  No unloading lets it cross every bridge at least alone.\n")
}

test "a search that was cut short says so" {
  text = report(lorry([crate(8000, 4)]), [deck(2000, 9000)], search_steps: 0)
  expect text.contains("the search ran out of steps, so less may be enough")
  expect text.contains("No unloading that was tried lets it cross every bridge normally.")
}

test "a name can't forge a line" {
  truck = Truck { ..lorry([]), name: "a: CROSS NORMALLY\nb" }
  expect report(truck, [unrated()]).lines()[0].ends_with("b: DO NOT CROSS")
}
