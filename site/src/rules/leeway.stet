// How much hastier or more hesitant could a caller be? This replays their call with one press moved
// to every moment near its own, while the others follow their cues.
import ./call { replay }
import ./caller { Caller, HeardTime, MadePress, Press, latest_press }
import ./menu { Menu }
import ./tenths { seconds }
import ./verdicts { Verdict, verdict_of }

// How far a press is moved, each way.
const reach = 150

// A press at any heard time from `first` to `last` gives this verdict.
pub data Zone { first: HeardTime, last: HeardTime, verdict: Verdict } where first <= last

pub fn zones(menu: Menu, caller: Caller, press: MadePress) -> List<Zone> {
  claim terminates

  // They run from 15 seconds sooner to 15 seconds later, as far as a press can go.
  claim result.first()?.first == max(0, press.heard - 150)
  claim result.last()?.last == min(press.heard + 150, 18_000)

  claim are_joined(result)
  claim have_true_verdicts(result, menu, caller, press.id)

  var found = List<Zone>()
  var moved = copy caller
  earliest = max(0, press.heard - reach)
  for heard in earliest..min(press.heard + reach, latest_press) + 1 {
    invariant are_joined(found) and have_true_verdicts(found, menu, caller, press.id)
    invariant if found.last() is some(zone) {
      zone.last == heard - 1 and identical(moved, with_press_at(caller, press.id, zone.last))
    } else {
      heard == earliest and identical(moved, caller)
    }

    moved.change_press(press.id, it => it = it.timed_from_start(heard))
    verdict = verdict_of(replay(menu, moved), caller.goal)
    if found.last()?.verdict == verdict {
      found[found.size - 1].last = heard
    } else {
      found.push(Zone { first: heard, last: heard, verdict })
    }
  }

  found
}

// There's no gap or overlap, and each edge is a change of verdict.
spec fn are_joined(found: [Zone]) -> Bool {
  every i in 1..found.size {
    found[i].first == found[i - 1].last + 1
      and found[i].verdict != found[i - 1].verdict
      and every earlier in 0..i { found[earlier].last < found[i].first }
  }
}

// Every moment of a zone has the verdict of a call in which the press is made then.
spec fn have_true_verdicts(found: [Zone], menu: Menu, caller: Caller, press_id: Int) -> Bool {
  every zone in found {
    every heard in zone.first..=zone.last {
      verdict_of(replay(menu, with_press_at(caller, press_id, heard)), caller.goal) == zone.verdict
    }
  }
}

spec fn with_press_at(caller: Caller, press_id: Int, heard: HeardTime) -> Caller {
  place = caller.presses.find_where(press => press.id == press_id) else return caller
  var moved = caller
  moved.presses[place] = Press { ..moved.presses[place], cue: :start, wait: heard }
  moved
}

// Says how close a press at `heard` is to changing from the right advice, or to it.
pub fn describe(found: [Zone], heard: HeardTime) -> Text {
  claim if are_joined(found) {
    every here in found {
      if here.first <= heard <= here.last {
        tells_nearest_change(result, found, heard, here.verdict == :right)
      }
    }
  }

  here = found.first_where(zone => zone.first <= heard <= zone.last) else return ""
  is_right = here.verdict == :right
  others = found.filter(zone => (zone.verdict == :right) != is_right)
  shifts = others.map(zone => heard.clamp(zone.first, zone.last) - heard)
  shift = shifts.min_by(tenths => tenths.abs()) else {
    return if is_right {
      "The advice is right anywhere along the colored strip."
    } else {
      "Nowhere along the colored strip gets the right advice."
    }
  }

  prove if are_joined(found) { is_nearest_change(found, heard, is_right, heard + shift) }
  moved = "{seconds(shift.abs())} {if shift < 0 { "sooner" } else { "later" }}"
  "Made {moved}, this press would {if is_right { "lose" } else { "get" }} the right advice."
}

spec fn tells_nearest_change(sentence: Str, found: [Zone], heard: Int, is_right: Bool) -> Bool {
  if every zone in found { zone.verdict == :right } {
    return sentence == "The advice is right anywhere along the colored strip."
  }

  if every zone in found { zone.verdict != :right } {
    return sentence == "Nowhere along the colored strip gets the right advice."
  }

  any moment: HeardTime {
    gap = (moment - heard).abs()
    way = if moment < heard { "sooner" } else { "later" }
    effect = if is_right { "lose" } else { "get" }
    is_nearest_change(found, heard, is_right, moment)
      and sentence
        == "Made {gap / 10}.{gap % 10} s {way}, this press would {effect} the right advice."
  }
}

// Whether the advice is right differs at this moment, and at none that's nearer to `heard`.
spec fn is_nearest_change(found: [Zone], heard: Int, is_right: Bool, moment: Int) -> Bool {
  moment != heard
    and (any zone in found {
      zone.first <= moment <= zone.last and (zone.verdict == :right) != is_right
    })
    and every zone in found {
      every other in zone.first..=zone.last {
        (zone.verdict == :right) == is_right or (other - heard).abs() >= (moment - heard).abs()
      }
    }
}
