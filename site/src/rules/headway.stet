// Whether a catch would get a vine anywhere, given where it has already been.
import ./courtyard
import ./shoot { Shoot }
import ./support { Support }
import ./sweep { Forecast, Hold, Sweep, furthest_lean, longest_reach, shortest_reach }

// These go from best to worst.
pub type Headway = climb | detour | retreat | third_catch

table judge(times_caught: Int, leads_higher: Bool) -> Headway {
  0 or 1 | true  => :climb
  0      | false => :detour
  1      | false => :retreat
  _      | _     => :third_catch
}

// A vine may have to follow the patch to and fro along the top strings, so those are always new.
pub fn of_catch(forecast: Forecast, anchor: Hold, catches: [Int]) -> Headway {
  is_top_string = forecast.end.y == courtyard.patch_level
  times_caught = catches.count(support => support == forecast.hold.support)
  judge(if is_top_string { 0 } else { times_caught }, forecast.end.y < anchor.at.y)
}

// This is none if the sweep would catch nothing.
pub fn of_sweep(sweep: Sweep, shoot: Shoot, trellis: [Support]) -> Headway? {
  of_catch(try shoot.forecast(sweep, trellis), shoot.hold, shoot.catches)
}

// The narrowest sweep that makes as much headway as any does. It tries every reach and lean that
// there is, which is slow, so it's only for a vine that's cornered.
pub fn best_sweep(shoot: Shoot, trellis: [Support]) -> Sweep? {
  claim every sweep: Sweep {
    if of_sweep(sweep, shoot, trellis) is some(other) {
      result is some(best)
        and of_sweep(best, shoot, trellis) is some(made)
        and Int(made) <= Int(other)
    }
  }

  for wanted in Headway.all {
    if find_sweep(wanted, shoot, trellis) is some(sweep) { return sweep }
  }

  none
}

fn find_sweep(wanted: Headway, shoot: Shoot, trellis: [Support]) -> Sweep? {
  claim if result is some(found) {
    of_sweep(found, shoot, trellis) == wanted
  } else {
    every sweep: Sweep { of_sweep(sweep, shoot, trellis) != wanted }
  }

  for reach in shortest_reach..=longest_reach {
    invariant every tried: Sweep {
      if tried.reach < reach { of_sweep(tried, shoot, trellis) != wanted }
    }

    for lean in -furthest_lean..=furthest_lean {
      invariant every tried: Sweep {
        if tried.reach == reach and tried.lean < lean { of_sweep(tried, shoot, trellis) != wanted }
      }

      sweep = Sweep { reach, lean }
      if of_sweep(sweep, shoot, trellis) == wanted { return sweep }
    }
  }

  none
}
