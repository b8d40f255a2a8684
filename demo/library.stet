// Uses the library without the command: one truck, one bridge, and the cargo to remove.
import /src/bridges { Bridge, Limits, Rating }
import /src/clearance { assess }
import /src/trucks { Cargo, Truck }

fn main() {
  truck = Truck {
    name: "Lorry",
    width_m: 2.5,
    axle_spacings_m: [4],
    front_axles: 1,
    empty_axle_kg: [3000, 2000],
    cargo: [Cargo { name: "rice", count: 200, each_kg: 50, at_m: 3 }],
  }

  normal = Limits { bending_knm: 120, axle_kg: 8000, width_m: 3 }
  alone = Limits { bending_knm: 150, axle_kg: 10_000, width_m: 3 }
  clearance =
    assess(truck, [Bridge { name: "Culvert", span_m: 6, rating: Rating { normal, alone } }])

  Console.print(clearance.trip.verdict.words)  // cross alone
  for advice in clearance.advice {
    offer = advice.unloading else continue
    Console.print("to {advice.goal.words}, remove {offer.removed_kg()} kg")  // 2000 kg
  }
}
