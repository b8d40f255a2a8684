import ./samples { crate, lorry }
import ./trucks { Truck }

fn verdict_on(truck: Truck, rating: Rating?) -> Verdict {
  bridge = Bridge { name: "culvert", span_m: 4, rating }
  bridge.judge(truck.axles() else panic("it stands"), truck.width_m).verdict
}

// This has 10,000 kg on its rear axle.
fn tail_heavy() -> Truck { lorry([crate(8000, 4)]) }

const exact = Limits { bending_knm: 98.067, axle_kg: 10_000, width_m: 2.5 }

test "a bridge with no rating refuses even an empty truck" {
  expect verdict_on(lorry([]), none) == :do_not_cross
}

test "a truck that's exactly at the limits meets them" {
  expect verdict_on(tail_heavy(), Rating { normal: exact }) == :cross_normally
  expect verdict_on(tail_heavy(), Rating { normal: exact, alone: exact }) == :cross_normally
  expect verdict_on(tail_heavy(), Rating { alone: exact }) == :cross_alone
}

test "the least excess over any one limit counts" {
  tight = each(
    Limits { ..exact, bending_knm: 98.066 },
    Limits { ..exact, axle_kg: 9999 },
    Limits { ..exact, width_m: 2.499 },
  )
  expect verdict_on(tail_heavy(), Rating { normal: tight, alone: exact }) == :cross_alone
  expect verdict_on(tail_heavy(), Rating { normal: tight }) == :do_not_cross
  expect verdict_on(tail_heavy(), Rating { alone: tight }) == :do_not_cross
}

test "trucks of equal weight can get different verdicts on a short span" {
  rating = Rating { normal: Limits { ..exact, bending_knm: 70 } }
  balanced = lorry([crate(8000, 2)])
  expect balanced.total_kg() == tail_heavy().total_kg()
  expect verdict_on(balanced, rating) == :cross_normally
  expect verdict_on(tail_heavy(), rating) == :do_not_cross
}
