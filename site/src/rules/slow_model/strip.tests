import ../call { replay }
import ../caller { Press }
import ../leeway
import ../verdicts { Verdict }
import ./model { run_model, search_outward }
import ./trials { cued_trial, even_trial, limited_trial }

test "the strip and its sentence match the slow model" (seed: u32) {
  set_time_limit(120s)
  (menu, caller) = each(even_trial(seed), cued_trial(seed), limited_trial(seed))
  press = replay(menu, caller).made(Int(seed) % caller.presses.size) else return

  earliest = max(0, press.heard - 150)
  var moved = copy caller, verdicts = List<Verdict>()
  for heard in earliest..=press.heard + 150 {
    moved.presses[press.id] = Press { id: press.id, phone_key: press.phone_key, wait: heard }
    verdicts.push(run_model(menu, moved).verdict)
  }

  zones = leeway.zones(menu, caller, press)
  var drawn = List<Verdict>()
  for zone in zones {
    expect zone.first == earliest + drawn.size
    drawn.grow_by(zone.last + 1 - zone.first, zone.verdict)
  }

  expect drawn == verdicts
  expect leeway.describe(zones, press.heard) == search_outward(verdicts, press.heard - earliest)
}
