import ./support { upright_cane }
import ./vine { sprint_pace }

const anchor = Hold { support: 0, at: Vector { x: 500.0, y: 500.0 } }

// The vine is on the first cane. The others are 140 above it, 100 to its left and 180 to its right.
const canes = [
  upright_cane(500.0, 600.0, 420.0),
  upright_cane(500.0, 360.0, 200.0),
  upright_cane(400.0, 520.0, 480.0),
  upright_cane(680.0, 600.0, 400.0),
]

fn caught_by(sweep: Sweep) -> Int? { sweep.forecast(anchor, anchor.at, canes)?.hold.support }

test "a sweep has to be wide enough to touch a cane" {
  expect caught_by(Sweep { reach: 130 }) is none
  expect caught_by(Sweep { reach: 145 }) == 1
}

test "leaning a sweep catches a cane to that side" {
  expect caught_by(Sweep { reach: 105, lean: -90 }) == 2
  expect caught_by(Sweep { reach: 105, lean: 90 }) is none
}

test "no sweep catches the cane that it's on, or one that's out of reach" (sweep: Sweep) {
  expect caught_by(sweep) != 0 and caught_by(sweep) != 3
}

test "a sweep reaches for a point as far as its limits allow" {
  expect Sweep.reaching(Vector { x: 100.0, y: -100.0 }) == Sweep { reach: 141, lean: 45 }
  expect Sweep.reaching(Vector { x: -10.0, y: 900.0 }) == Sweep { reach: 170, lean: -120 }
  expect Sweep.reaching(Vector {}) == Sweep { reach: 50, lean: 0 }
}

test "a tip goes counterclockwise, and a narrow lap costs less than a wide one" {
  (reach, expected) = each((60, 39), (150, 98))
  circle = Sweep.nearest(reach, 0).circle(anchor.at)
  var tip = circle.center + Vector { y: circle.radius }, units = 0
  while tip.x >= circle.center.x {
    tip = circle.carry(tip)
    units += 1
  }

  expect tip.y < circle.center.y
  expect (2 * units - expected).abs() <= 2
}

test "waving the sweep about makes a tip no faster and no longer" (sweeps: List<Sweep>) {
  var tip = anchor.at
  for sweep in sweeps {
    for _ in 0..30 {
      next = sweep.circle(anchor.at).carry(tip)
      expect next.distance_to(tip) <= 3.2001 and next.distance_to(anchor.at) <= 170.0001
      tip = next
    }
  }
}

// A sprint's last units may go on circling, which nobody has had a tick to steer.
test "a tip can't catch anything in the tick when it begins to circle" (sweep: Sweep) {
  var tip = anchor.at
  for _ in 1..sprint_pace {
    tip = sweep.circle(anchor.at).carry(tip)
    expect touched(tip, anchor, [1], [canes[0], upright_cane(tip.x, 600.0, 400.0)]) is none
  }
}
