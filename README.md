# Voice Menu Prompt Timer

An editor for spoken telephone menus. It lines up each phrase with the moments when a key press
counts, and replays hasty and hesitant callers over a slow line, so that you can see who would get
the wrong crop, and why.

It's a web page with no server, written in Stet. Stet's pages are experimental, and this one has
only been tried in Chromium.

    stet run --watch    # serves it on port 8080, and needs Node 22.15 or later
    stet test           # needs Chromium too
    stet prove
    stet release        # writes the site to site/dist

## Using it

It opens on a farm advice line that fails three of its four callers. **How it works** says how to
mend it.

- **Arrange the menu.** A question is a row of phrases, silences, listening windows and safety
  warnings. During each, a press counts, is remembered or is ignored. On the timeline, click a clip
  to edit it, or drag its right edge.
- **Say which questions are advice,** with the switch "This is advice". Any question can be, with or
  without choices, and the list tags those that are. It's off in a new question.
- **Place presses.** Click the caller's track or use the keypad, then drag the press and set the
  line delay. A press waits for its cue, and a wire shows where it lands. If the caller has a goal,
  a strip shows what they'd get if the selected press came up to 15 seconds sooner or later. The
  timeline grows to hold all of that strip.
- **By finger,** a touch that comes down on a press or a clip's edge drags it. A drag of any length
  changes only that, and is one step to undo. A touch that shifts nothing is a tap, and only a tap
  selects a press. A slider, even the playhead's, takes effect once the finger slides along it or
  lifts, so a swipe that scrolls the page changes nothing.
- **Slide or type a time.** A slider's scale is 10 s for a length or a wait, 30 s for a press and
  60 s for the call limit. For a time that reaches its end, it grows by as much again, though never
  while it's held. An arrow key moves the time by 0.1 s. If what you type is refused, the time goes
  back to what it was when you began typing there, and so do Undo and Redo. That typing lasts until
  you leave the field. A comma in a typed time is a decimal point.
- **Read the preview:** what the caller heard, what the system understood, and the call time.
- **Play the call** in the browser's voice, or choose **Call it yourself** and dial as you listen.
  Undo and Redo never start a call playing.

Your work is kept in the browser, and can be downloaded and opened as a file. The browser keeps one
menu, and Undo keeps 200 steps, until a reload or an edit in another tab. So **New** and **Open** ask
before they replace anything but the untouched sample or a blank menu.

## Cues

A press is timed from the start of the call, or from a **cue**: one clip in one question, the first,
second or a later time that the caller hears it begin. A skipped clip isn't heard to begin. The
press is made a **wait** of at least 0.1 s after its cue, so it follows that when the menu, the
delay or another press changes.

- **A new press** takes the last clip that the caller heard begin before it, leaving out any playing
  of a question that they began to hear less than 1.0 s before. If no clip is left, it's timed from
  the start. **Cue all presses** does the same for each of a caller's presses that's timed from the
  start, and changes nothing in the call.
- **The selected press** shows its cue and its wait, and the timeline shows where the wait begins.
  You can type the wait, or choose the start or any clip that's heard to begin before the press.
  Choosing never moves a press that's made.
- **Moving a press** keeps its cue and changes its wait. If the finished move leaves under 0.1 s,
  it's cued as a new press is. One that's timed from the start stays so. Each arrow key on a press
  is a finished move. A drag finishes as you let go, and a change to "Pressed at" as you leave it or
  pull its slider again, so there you can go past the cue and back without losing it.
- **A press is "Not made"** if its cue is never heard, if its clip or question was deleted, or if it
  would fall after the first 30 minutes. It changes nothing in the call, and has no flag or strip.
  The caller's tab counts it, and "What the system understood" lists it with the reason. Select it
  there to remove it, or to give it the start or any cue that's heard, which keeps its wait. Only
  Undo brings back a deleted cue, and a new clip never takes its place.
- **Along the "If it moved" strip,** the selected press is made at each moment, and the others
  follow their cues.

Older work opens with every press timed from the start. In the sample every press is cued but
Wanjiru's, who dials from memory. Amina's and Joseph's presses for beans wait for "Which crop is
it?", and not for the warning that a new press would take, since the mends put that after their
answer.

## The call limit

Whoever pays for the airtime may limit a call's length. The menu's **Call limit** applies to every
caller, and is off or from 1.0 s to 1800.0 s. It's off in the sample, in a new menu and in older
work. Type or slide a time to set it, and empty the field or choose **Turn off** to have none. A
page from before there was a limit opens newer work without it.

- **When the call time reaches the limit, the system hangs up,** even partway through a phrase that
  ignores or remembers presses. The rest of that question is skipped, and no other begins. Until
  then, the call is exactly what it would be with no limit.
- **A safety warning still plays in full,** as it does after an answer. If the limit comes during
  one, or before one in the same question, the system plays that and then hangs up. Only this can
  take a call past its limit, and "What the caller heard" says when it does.
- **No press is taken at the limit or after it.** Presses, cues, flags, verdicts, the strip, the
  call time and playback follow their usual rules for the shortened call. So a press that arrives
  during a warning that's past the limit is ignored or remembered as that warning says.
- **A call that the limit ends is "Out of time",** which its tab says as well as the verdict. So is
  one that a warning takes past the limit. One that ends by itself exactly on the limit, with no
  clip or question still to come, isn't.
- **The timeline marks the limit** wherever it reaches that far, and isn't lengthened to show it.

## Verdicts

Whichever of these a call plays first decides its verdict:

- the question that the caller wants, whatever its switch says: **Right advice**
- any other question that is advice: **Wrong advice**

**A playing counts only if at least 1.0 s of its phrases was played,** or all of them if they total
less. Silences, listening windows and safety warnings are no part of that second, and a question
with no phrases counts as soon as it starts. Each playing is judged alone. One that doesn't count is
passed over, so a later one can decide. Wherever that happens before the verdict is decided, "What
the caller heard" says that it was cut too short to count.

If nothing decides, the verdict is **No advice**. A caller with no goal gets **No goal set**, and
nothing is said to be passed over. The "If it moved" strip and its sentence follow the same rule.

In work that was saved or downloaded before there was a switch, it starts on for each question with
no choices, except the one where calls start. So **in older work, a goodbye or an apology needs
switching off by hand,** and advice that offers a choice needs switching on.

## The rules that it keeps

These are **proved,** whatever the menu, its call limit, the presses and the delay.

- **Every replay finishes,** however the menu loops. It can't crash, unless memory runs out or the
  call lasts millions of years. It plays at most three times as many questions as the menu has, and
  that many again for each press.
- **A call follows the menu.** It starts at the first question and takes each answer's link, or the
  link for no answer. It ends only when a link hangs up, when a question would play a fourth time
  since the last answer, or because of the call limit.
- **Until the limit, every call is exactly what it would be with no limit:** the same questions,
  clips and answers, and the same presses at the same moments. Each press that arrives before the
  limit has the same outcome, unless it's still remembered as the call ends. A call that isn't Out
  of time plays to its end just as it would with none.
- **No question begins at or after the limit,** no press is taken then, and nothing but a safety
  warning plays past it. So a call can run over by all the warnings in its last question.
- **A call is Out of time exactly when** it runs past the limit, or reaches it with some of a clip
  or another question still to come. A question that the system gives up on isn't still to come.
- **A cued press is made exactly its wait after the caller hears its cue begin.** That's the first,
  second or later playing of its clip that isn't skipped. Otherwise it's Not made, and the reason is
  the true one: the call never plays that cue, the cue is marked as deleted, or the press would fall
  after the first 30 minutes. No press is lost, made twice, or both made and Not made.
- **Cues only decide when presses are made.** The same presses at the same moments, timed from the
  start, give the same clips, answers, call time and outcomes. So a press that's Not made changes
  nothing. The rules below are about the presses that are made.
- **Each press is used once or is ignored.** Every press has exactly one outcome, and none answers
  twice. Each answer is one of its question's choices, and comes from a press of its key that had
  arrived by then. No press is used while an older one waits, and a clip that can be interrupted
  never plays on while a key that's on offer is waiting.
- **The reason that a press is ignored for is the true one,** and nothing earlier in the call should
  have dealt with it.

  | The reason | What is so |
  |-|-|
  | It arrived during a phrase, a warning or a silence | A clip of that kind, in the question named, was playing then, and ignores presses |
  | It isn't a choice | It arrived or was waiting when presses counted in the question named, which doesn't offer its key |
  | It was forgotten | It arrived in a clip that remembers, and was still waiting at the start of the question named, which is set to forget |
  | Nothing listened for it | It arrived in a clip that remembers, nothing forgot it, and no clip in which presses count was played after that |
  | The call was over | It arrived at or after the call's end |

- **A safety warning always plays in full** once its question has begun, even if an answer or the
  limit comes first, and nothing plays over it. "In full" means for the length that you gave it:
  nothing checks that its words fit. The limit can end a call before a warning in a later question.
- **Other clips are cut or skipped only by an answer or the limit.** An answer never cuts into a
  clip that ignores or remembers presses.
- **A press that's made during one question and applied to another is flagged** as crossed. One
  that's made during the question that it answers never is.
- **A press is "Suspiciously soon" exactly when** it's made during the question that takes it, less
  than a second after the last question with choices ended, and those are different questions. Any
  number of messages (questions with no choices) can come between. An ignored press has no flag, and
  a caller's count of flags includes both kinds.
- **Every verdict follows the rule in "Verdicts",** and so does the list of playings that were cut
  too short to count. None of those gives Right advice or Wrong advice. One second is enough to
  count, so Right advice doesn't mean that the caller heard all of it.
- **The "If it moved" strip has the true verdict for every moment** from 15 seconds sooner to 15
  seconds later, or as far as a press can go. That's the verdict with the press made then, and the
  others following their cues. That all of it can be scrolled into view is only tested.
- **The strip's sentence names the nearest moment on it** at which the right advice is got or lost,
  with the distance and the direction. It says that there's no such moment only if there's none.
- The call time is the sum of what was played, with no gap or overlap.
- Deleting a question makes each link to it hang up, clears it as a goal, marks the cues in it as
  deleted, and changes nothing else.
- Deleting a clip marks just its own cues as deleted. That it takes just that clip out of the menu
  is only tested.
- The rule that picks a new press's cue is the one in "Cues". That adding a press, moving one and
  "Cue all presses" use that rule properly is only tested.

**The proofs stop at the plain functions in site/src/rules.** None says that the page gives them the
right menu, caller and press, or draws what they return. Nor does any say that the browser's voice
reads a warning out. The strip's sentence is proved word for word, but a press's sentence isn't: the
proof covers which reason it has, and in which question.

`stet prove` says that some claims assume that `replay` and `verdict_of` return. Both are proved to,
unless memory runs out or a call lasts millions of years.

These are **checked at run time,** wherever a block, a press or the call limit is made, changed or
read from a file.

- A safety warning is never set to be interrupted, and a listening window always counts presses.
- Lengths, delays, waits and the call limit are within their ranges, and a cued press waits at least
  0.1 s.

These are **only tested.**

- The sentence for each press, what the "A press here" lane holds, and the parts of the call time.
  They're compared with a slow model, on generated menus of questions and messages. So are the
  route, the cues, the reasons, the flags, the verdicts, the strip and the call limit, as a second
  opinion on the proofs. One test fails unless its menus meet both flags, and every reason in both a
  question and a message.
- That a new or moved press is made where it's put, that a move keeps its cue, and that choosing a
  cue or "Cue all presses" moves nothing. These are compared with the slow model too.
- That the advice switch never changes what is played, what becomes of a press, a flag or the call
  time. Generated menus are replayed with their switches set and with them all off.
- The notes on a menu's mistakes, and the estimate of how long words take to say.
- All that the page draws and says, including the flags, reasons, verdicts, the strip, "Out of time"
  and the limit's mark, and its editing, dragging, undo, saving and files, including how older work
  opens.
- That a drag changes only what was dragged, and that a swipe from a slider changes nothing. Both use
  Chromium's emulated touch, and no real phone has been tried.
- Playback, with a fake voice, which has to say what the phone shows as a call is dialed into or
  edited, and all of a warning wherever it starts in one. Nobody has listened to the real voice or
  the key tones.

## What the brief left open

- An answer skips the rest of its question, apart from safety warnings.
- Remembered presses wait in order until presses next count, even in a later question, unless that
  question is set to forget them. A key that isn't on offer is ignored, and interrupts nothing.
- A press that arrives just as a block ends belongs to the next block. Presses in the same tenth of
  a second are taken in the order that they were added.
- The delay applies each way, and a press is "made during" the question that the caller is
  *hearing*. A press that's taken by a repeat of the same question hasn't crossed.
- Nor has a press that's made during the question that takes it, within a second of the end of
  another. But it was probably meant for that other, so it's flagged as "Suspiciously soon", even if
  it's remembered and taken later. A message, which is a question with no choices, neither starts
  that second nor ends it.
- The strip's sentence is about the right advice, so it passes over a change between Wrong advice
  and No advice. If two changes are equally near, it names the sooner.
- The start of the call, for a press's wait and for the first 30 minutes, is the first sound that
  the caller hears. So a press that's timed from it moves with the delay, but not when you edit the
  menu. Trial callers never hang up.
- The call time runs until the system hangs up, which the caller hears one delay later. The system
  gives up rather than play a question a fourth time since the last answer.
- Times are in tenths of a second. A block lasts up to 5 minutes, the delay is up to 2 seconds, and
  presses fall in the first 30 minutes. A click on the track after that puts the press at their end.
- The callers' tabs scroll once they need more than 150 px. The timeline scrolls to the selected
  press as it opens, and when the selection or the window's width changes.
- A clip is words and a length, and not a recording, so the word at which it's cut is an estimate.
  It's made only at spaces, so a cut Chinese or Thai sentence is struck out whole.
- **Every kind of space parts words,** including no-break and ideographic ones, and they're saved as
  they were typed or pasted. A zero-width space (U+200B) isn't white space, and parts nothing.
- **The time that words take to say is a rough estimate:** 0.2 s for each Chinese or Japanese
  character, 0.1 s for each Thai, Lao, Khmer or Burmese one (marks included), and 0.4 s for each
  other word. A word or a number among such characters counts as a word, and punctuation such as "。"
  as nothing. "Fit to words" offers this time. A sentence of Tibetan, or of Amharic with "፡" between
  its words, is timed as one word.
- The voice isn't told the menu's language.
- If the browser's voice is slower than a clip that plays whole, playback waits for it. After 2 s
  more than twice that estimate, it takes the voice to be stuck.
- **Whenever the voice starts partway through a safety warning, it begins at the first word:** after
  Pause, after the playhead is moved, or as Sound is turned on. The clock goes on from where it was,
  and its wait for the voice starts afresh. Other phrases resume at the playhead's word.

## The code

In site/src, rules/ has plain functions and their claims, state/ has the vars, and views/ draws
them. Begin with receiver.stet, turn.stet, call.stet, flags.stet and verdicts.stet, in rules/. There,
schedule.stet makes each press as its cue is heard, and cueing.stet gives presses their cues.
reasons.stet says what makes a reason true, and call_ends.stet why a replay ends. same_call.stet
says why cues change nothing but the moments, and until_limit.stet why the limit changes nothing
before it. Both rest on agreement.stet. slow_model/ has the slow model.

Moving a cued press shifts all the rest of the call, so the timeline draws only what's near the
view. Draw any slider with views/slider.stet, or a finger will change the work by accident.

It uses Stet's look, icons, data_table, sortable and its dragging, undo, uploads, tabs, menus,
dialog, toasts, tooltips and shortcuts. It leaves out two parts that might fit. extra/zoomable
scales a picture both ways, where the timeline stretches only time. extra/panes scrolls when its
panes don't fit, where this page needs to become one column on a phone.
