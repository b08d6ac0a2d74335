// How long the timeline is, and which part of it shows. The timeline's lanes slide within a
// scroller, and only this file measures or scrolls them. A `scale` is in pixels for each tenth.
import page
import ../rules/call { Call }
import ../rules/leeway { Zone }
import ./screen

// The pixels between each end of the lanes and the scroller's edge.
pub const padding = 16

// There's always room to put a press a little after the call's end.
const spare_time = 10

// Moving a press shifts the whole rest of a call whose presses have cues. So the lanes are drawn
// only within about this many pixels of what's in view.
const margin = 300

// The part of the call that's drawn, in tenths.
pub data Sight { start: Int, end: Int }

pub fn Sight.meets(self, start: Int, end: Int) -> Bool { start <= @end and @start <= end }

// How many tenths the timeline has: `call_span` for the call and its presses, and `span` in all.
pub helper length(call: Call, zones: List<Zone>, is_grabbed: Bool) {
  live last_arrival = call.outcomes.last()?.press.arrives_at(call.delay) else 0
  pub live call_span = max(call.length + call.delay, @last_arrival) + spare_time

  live strip_end = if zones.last() is some(zone) { zone.last + 1 + call.delay } else { 0 }
  live needed = max(@call_span, @strip_end + spare_time)

  // If the lanes shrank during a drag, they would scroll away under the pointer. Just grabbing a
  // press could shrink them, since that selects it and so changes the strip.
  var span_when_grabbed = 0
  pub live span = if is_grabbed { max(@needed, @span_when_grabbed) } else { @needed }

  task follow_span {
    run while not is_grabbed
    restart on @needed

    @span_when_grabbed = @needed
  }
}

// Follows the scroller, to tell what's in sight.
pub helper scrolling(scale: Int) {
  // This counts whole margins, so that most scrolling draws nothing.
  var scrolled = 0

  pub live sight = Sight {
    start: (@scrolled - 1) * margin / scale,
    end: ((@scrolled + 2) * margin + screen.width) / scale,
  }

  pub fn follow(left: F64) {
    @scrolled = (left / F64(margin)).floor().to_int() else return
  }
}

// Turns pixels from the window's left edge into pixels from the start of the lanes.
pub fn along_lanes(client_x: F64) -> F64 { client_x - (page.rect("#lanes")?.x else 0.0) }

// The part of the lanes that's in the scroller's frame, in pixels from their start.
data Frame { left: F64, width: F64 }

fn measure_frame() -> Frame? {
  scroller = try page.rect("#scroller")
  Frame { left: along_lanes(scroller.x), width: scroller.width }
}

fn Frame.shows(self, left: F64, right: F64) -> Bool { @left <= left and right <= @left + @width }

fn scroll_to(left: Int) { Window.scroll("scroller", left, 0) }

// If `moment` doesn't show, turns to the screenful that starts there, or else ends at `end`.
pub fn turn_to(moment: Int, end: Int, scale: Int) {
  frame = measure_frame() else return
  x = moment * scale
  if frame.shows(F64(x), F64(x)) { return }

  last_screenful = end * scale + 2 * padding - (frame.width.round().to_int() else return)
  scroll_to(min(x, last_screenful))
}

// If any of the element that `selector` finds doesn't show, brings it to the middle.
pub fn center_on(selector: Str) {
  (some(frame), some(element)) = (measure_frame(), page.rect(selector)) else return
  x = along_lanes(element.x)
  if frame.shows(x, x + element.width) { return }

  scroll_to((x - frame.width / 2.0).to_int() else return)
}
