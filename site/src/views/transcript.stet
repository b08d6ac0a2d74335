// What the caller heard, and how long it all took.
import icons { Icon }
import ../rules/block { Kind }
import ../rules/call { Call }
import ../rules/story
import ../rules/tenths { seconds }
import ../rules/turn { Clip }
import ../rules/verdicts { passed_over }

pub view Transcript(call: Call, goal: Int?) {
  live too_short = passed_over(call, goal)

  <section class="panel stack">
    <h2>"What the caller heard"</h2>
    <ol class="transcript">
      for number, turn in call.turns key number {
        for i, clip in turn.clips key i {
          if clip.played() == 0 and not clip.block.kind.is_spoken { continue }
          <li class="kind-{clip.block.kind.name}" class.first={i == 0}>
            <time>
              if clip.played() > 0 { {seconds(clip.start + call.delay)} }
            </time>
            <p><Heard clip={clip} is_answered={turn.answer is not none}/></p>
          </li>
        }
        if @too_short.has(number) {
          <li>
            <p class="passed-over">"“{turn.question.title()}” was cut too short to count."</p>
          </li>
        }
      }
      if call.limit is some(limit) and call.length > limit {
        <li>
          <p class="overrun">
            "A safety warning always plays in full, so the call runs {seconds(call.length - limit)} past its limit."
          </p>
        </li>
      }
      <li class="first">
        <time>{seconds(call.length + call.delay)}</time><p><i>{story.ending(call)}</i></p>
      </li>
    </ol>
  </section>
}

view Heard(clip: Clip, is_answered: Bool) {
  if not clip.block.kind.is_spoken {
    <i>"Quiet for {seconds(clip.played())}"</i>
    // An answer is how a listening window is meant to end. Only the limit cuts one short.
    if not clip.is_whole() and not is_answered { " " <small>"cut short"</small> }
  } else if not clip.is_whole() {
    (heard, missed) = story.split_words(clip)
    "{heard} "
    <del>{missed}</del> " "
    <small>
      if clip.played() == 0 { "never heard" } else { "cut short" }
    </small>
  } else if clip.block.kind == :warning {
    <mark><Icon name={icons.triangle_alert}/>" {clip.block.title()}"</mark> " "
    <small>"in full"</small>
  } else {
    {clip.block.title()}
  }
}

pub view CallTime(call: Call) {
  <section class="panel stack">
    <h2 class="total">"Call time " <span>{seconds(call.length)}</span></h2>
    <div class="shares" aria-hidden="true">
      for kind in Kind.all {
        <span class="kind-{kind.name}" style.flex-grow="{call.time_in(kind)}"></span>
      }
    </div>
    <dl class="parts">
      for kind in Kind.all {
        <div class="kind-{kind.name}">
          <dt>"{kind.label}s"</dt><dd>{seconds(call.time_in(kind))}</dd>
        </div>
      }
    </dl>
  </section>
}
