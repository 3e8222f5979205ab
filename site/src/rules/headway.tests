import ./shoot { Controls }
import ./support { upright_cane }
import ./vector { Vector }

// The vine is at `from_y`, and would catch support 7 and twine to `to_y`.
fn headway_between(from_y: F64, to_y: F64, catches: [Int]) -> Headway {
  end = Vector { y: to_y }
  forecast = Forecast { hold: Hold { support: 7, at: end }, end, units: 1 }
  of_catch(forecast, Hold { support: 3, at: Vector { y: from_y } }, catches)
}

test headway_between {
  500.0, 400.0, []           => :climb
  500.0, 400.0, [3, 7, 3]    => :climb
  500.0, 400.0, [7, 3, 7, 3] => :third_catch
  500.0, 500.0, [3]          => :detour
  500.0, 550.0, [3]          => :detour
  500.0, 500.0, [7, 3]       => :retreat
  500.0, 550.0, [7, 3, 7, 3] => :third_catch
  150.0, 60.0, [7, 3, 7, 3]  => :climb
  60.0, 60.0, [7, 3, 7, 3]   => :detour
}

const pot_cane = upright_cane(140.0, 1160.0, 1060.0)
const side_cane = upright_cane(200.0, 1160.0, 1060.0)

// The headway of a vine's first catches, if it takes the best sweep from the end of each support.
fn follow_best_sweeps(count: Int, trellis: [Support]) -> List<Headway> {
  var shoot = Shoot(:glory, :left, trellis), made = List<Headway>()
  for _ in 0..count {
    while shoot.activity != :circling { shoot.grow_one_unit(trellis, 0) }
    sweep = best_sweep(shoot, trellis) else break
    made.push(of_sweep(sweep, shoot, trellis) else panic("the best sweep catches something"))
    shoot.steer(Controls { sweep })
    while shoot.activity == :circling { shoot.grow_one_unit(trellis, 0) }
  }

  made
}

test "a cornered vine finds a way up at the very edge of its reach" {
  expect follow_best_sweeps(1, [pot_cane, side_cane, upright_cane(140.0, 889.0, 800.0)]) == [:climb]
  expect follow_best_sweeps(1, [pot_cane, side_cane, upright_cane(140.0, 886.0, 800.0)])
    == [:detour]
}

test "a cornered vine only makes a third catch when there's nothing else to catch" {
  set_time_limit(120s)
  expect follow_best_sweeps(5, [pot_cane, side_cane])
    == [:detour, :detour, :retreat, :retreat, :third_catch]
  expect follow_best_sweeps(1, [pot_cane]).is_empty()
}
