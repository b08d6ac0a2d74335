// How much hastier or more hesitant could a caller be? This replays their call with one press moved
// to every moment near its own.
import ./call { replay }
import ./caller { Caller, Press, latest_press }
import ./findings { Verdict, verdict_of }
import ./menu { Menu }
import ./tenths { seconds }

// How far a press is moved, each way.
const reach = 150

// A press at any heard time from `first` to `last` gives this verdict.
pub data Zone { first: Int, last: Int, verdict: Verdict }

pub fn zones(menu: Menu, caller: Caller, press: Press) -> List<Zone> {
  var found = List<Zone>()
  var moved = copy caller
  for heard in max(0, press.heard - reach)..=min(press.heard + reach, latest_press) {
    moved.change_press(press.id, it => it.heard = heard)
    verdict = verdict_of(replay(menu, moved), caller.goal)
    if found.last()?.verdict == verdict {
      found[found.size - 1].last = heard
    } else {
      found.push(Zone { first: heard, last: heard, verdict })
    }
  }

  found
}

// Says how close a press at `heard` is to changing from the right advice, or to it.
pub fn describe(found: [Zone], heard: Int) -> Text {
  here = found.first_where(zone => zone.first <= heard <= zone.last) else return ""
  is_right = here.verdict == :right
  others = found.filter(zone => (zone.verdict == :right) != is_right)
  shifts = others.map(zone => heard.clamp(zone.first, zone.last) - heard)
  shift = shifts.min_by(tenths => tenths.abs()) else {
    return if is_right {
      "The advice is right anywhere along the colored strip."
    } else {
      "Nowhere along the colored strip gets the right advice."
    }
  }

  moved = "{seconds(shift.abs())} {if shift < 0 { "sooner" } else { "later" }}"
  "Made {moved}, this press would {if is_right { "lose" } else { "get" }} the right advice."
}
