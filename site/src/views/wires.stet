// The paths that presses take, from the caller's thumb to the place where the system deals with
// them.
import ../rules/call { Call }
import ../rules/marks { mark_of }
import ../rules/receiver { Outcome }
import ../state/viewport { Sight }

// These heights are in pixels below the top of the line's lane. See timeline.css.
const system_side = -2
const caller_side = 52
const key_top = 94

pub view Wires(call: Call, sight: Sight, scale: Int) {
  <svg aria-hidden="true">
    for i, turn in call.turns key i {
      if not sight.meets(turn.start, turn.end) { continue }
      (left, right, lean) = (turn.start * scale, turn.end * scale, call.delay * scale)
      <polygon
        class.odd={i % 2 == 1}
        points="{left},0 {right},0 {right + lean},{caller_side} {left + lean},{caller_side}"
      />
    }
    for outcome in call.outcomes key outcome.press.id {
      last = call.answer_from(outcome)?.at else outcome.press.arrives_at(call.delay)
      if not sight.meets(outcome.press.heard, last) { continue }
      <Wire call={call} outcome={outcome} scale={scale}/>
    }
  </svg>
}

view Wire(call: Call, outcome: Outcome, scale: Int) {
  live made = outcome.press.made_at(call.delay) * scale
  live arrives = outcome.press.arrives_at(call.delay) * scale

  <g class="wire mark-{mark_of(call, outcome).name}">
    <polyline points="{@made},{key_top} {@made},{caller_side} {@arrives},{system_side}"/>
    if call.answer_from(outcome) is some(answer) {
      taken = answer.at * scale
      if taken > @arrives {
        <path d="M{@arrives},{system_side} Q{(@arrives + taken) / 2},30 {taken},{system_side}"/>
      }
      <circle cx={taken} cy={system_side} r="6"/>
    } else {
      <circle class="unused" cx={@arrives} cy={system_side} r="4"/>
    }
  </g>
}
