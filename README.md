# Voice Menu Prompt Timer

This is an editor for spoken telephone menus. Farmers who call an advice line often press a key just
as the next question starts, and get advice for the wrong crop. The page lines up each phrase with
the moments when a key press counts, and replays hasty and hesitant callers over a slow line, so
that you can see what each caller heard, what the system understood, and how long the call took.

It's a web page with no server, written in Stet. Stet's pages are experimental, and this one has
only been tried in Chromium. To start it, run the first of these and open http://127.0.0.1:8080.

    stet run --watch    # serves the page, and needs Node 22.15 or later
    stet test           # runs the tests, and needs Chromium too
    stet prove          # proves the claims
    stet release        # writes the site to site/dist

## An example: why does Amina get the wrong crop?

The page opens on a sample advice line that fails three of its four callers. If it shows other work,
choose **New** and then **Start from the sample**.

1. **See what went wrong.** Hesitant Amina is the caller who's shown. She wants to hear about bean
   pests, and presses 1 for pests at 7.0 s and 2 for beans at 12.4 s. But her tab says "Wrong
   advice", in 16.4 s, and flags one press as suspect.
2. **See why.** The first question, Topic, stops listening at 7.0 s, and her 1 takes 0.4 s to get
   there. So it answers the next question, where 1 means maize. Under "What the system understood",
   its row says:

   > It was made during “Topic”, but remembered for 1.0 s and taken as Maize in “Crop with
   > pests”.

3. **Mend the menu.** On the timeline, click "Listening window" in the row "System plays". That's
   the time for which Topic waits for an answer. In the form that opens, type 3.0 as its **Length**.
4. **See the result.** Her presses are now at 7.0 s and 12.8 s, since the second follows the
   question that prompts it. The system understands Pests and then Beans, and her tab says "Right
   advice", in 21.2 s, with nothing flagged.

**How it works**, at the top of the page, says how to mend the other two calls.

## Words

- A **menu** is a list of **questions**. A question's **choices** are the keys that it offers. Each
  has a **link**, which leads to a question or hangs up, and there's a link for no answer too.
- A **message** is a question with no choices, such as a greeting or a piece of advice.
- A **block** is one piece of a question: a phrase, a silence, a listening window or a safety
  warning. It has a length, and a phrase or a warning has words, but none has a recording.
- A **playing** is one time that a call plays a question. A menu can loop, so a call may have
  several playings of the same question.
- A **clip** is a block as it comes in one playing, where it may be cut short or skipped. The editor
  lists blocks and the timeline draws clips. To edit or delete a clip is to do so to its block.
- A **caller** is someone that you try the menu on. They have key **presses**, a **line delay**, and
  perhaps a **goal**, which is the question that they want to hear.
- A **cue** is what a press reacts to: one clip in one question, the first, second or a later time
  that the caller hears it begin. A press that has no cue is **timed from the start** of the call.
- A **wait** is how long after its cue, or after the start, a press is made.
- A **flag** marks a press that answered a question for which it probably wasn't meant.
- A **verdict** says whether a caller got the advice that they wanted.

## Rules

### Times

- Times are in tenths of a second. A block lasts up to 5 minutes, the line delay is up to 2 seconds,
  and presses fall in the first 30 minutes.
- The delay applies each way. The start of the call, for a wait and for the first 30 minutes, is the
  first sound that the caller hears. So a press that's timed from it moves with the delay, but not
  when you edit the menu.
- The **call time** runs until the system hangs up, which the caller hears one delay later. It's the
  sum of what was played, with no gap or overlap.

### How a call plays

- A call starts at the first question, and takes each answer's link, or the link for no answer.
- It ends only when a link hangs up, when the system gives up, or because of the call limit (below).
  The system gives up rather than play a question a fourth time since the last answer. Callers never
  hang up.
- An answer skips the rest of its question, apart from safety warnings. Only an answer or the limit
  cuts or skips a clip.
- **A safety warning always plays in full** once its question has begun, even if an answer or the
  limit comes first, and nothing plays over it. "In full" means for the length that you gave it, and
  nothing checks that its words fit.

### What becomes of a press

**Each press that's made is used once, or is ignored with a reason.** That depends on the block
that's playing as it arrives, which is set in one of three ways.

- Where presses **count**, a key that's one of the choices interrupts the clip and answers the
  question. Any other key is ignored, and interrupts nothing. A listening window always counts
  presses, and a safety warning never does.
- Where presses are **remembered**, they wait in order until presses next count, even in a later
  question, unless that question is set to forget them.
- Where presses are **ignored**, they're thrown away.

A press that arrives just as a block ends belongs to the next block. Presses in the same tenth of a
second are taken in the order that they were added. These are the reasons for ignoring one:

| The reason | What is so |
|-|-|
| It arrived during a phrase, a warning or a silence | A clip of that kind, in the question named, was playing then, and ignores presses |
| It isn't a choice | It arrived or was waiting when presses counted in the question named, which doesn't offer its key |
| It was forgotten | It arrived in a clip that remembers, and was still waiting at the start of the question named, which is set to forget |
| Nothing listened for it | It arrived in a clip that remembers, nothing forgot it, and no clip in which presses count was played after that |
| The call was over | It arrived at or after the call's end |

### Flags

A press is "made during" the question that the caller is *hearing*.

- **Crossed questions** flags a press that's made during one question and applied to another. One
  that's taken by a repeat of the same question hasn't crossed.
- **Suspiciously soon** flags a press that's made during the question that takes it, less than a
  second after the last question with choices ended, if those are different questions. It was
  probably meant for that other, so it's flagged even if it's remembered and taken later. Any number
  of messages can come between, and they neither start that second nor end it.
- An ignored press has no flag. The count on a caller's tab includes both kinds.

### Cues

A cued press is made its wait after its cue, and that wait is at least 0.1 s. So it follows its cue
when the menu, the delay or another press changes. A skipped clip isn't heard to begin. Cues only
decide when presses are made, and change nothing else in a call.

- **A new press** takes the last clip that the caller heard begin before it, leaving out any playing
  that they began to hear less than 1.0 s before. If no clip is left, it's timed from the start.
  **Cue all presses** does the same for each of a caller's presses that's timed from the start, and
  changes nothing in the call.
- **The selected press** shows its cue and its wait, and the timeline shows where the wait begins.
  You can type the wait, or choose the start or any clip that's heard to begin before the press.
  Choosing never moves a press that's made.
- **Moving a press** keeps its cue and changes its wait. If the finished move leaves under 0.1 s,
  it's cued as a new press is. One that's timed from the start stays so. Each arrow key on a press
  is a finished move. A drag finishes as you let go, and a change to "Pressed at" as you leave it or
  pull its slider again, so there you can go past the cue and back without losing it.
- **A press is "Not made"** if its cue is never heard, if its clip or question was deleted, or if it
  would fall after the first 30 minutes. It changes nothing in the call, and has no flag. The
  caller's tab counts it, and "What the system understood" lists it with the reason. Select it there
  to remove it, or to give it the start or any cue that's heard, which keeps its wait.
- **In the sample,** every press is cued but Wanjiru's, who dials from memory. Amina's and Joseph's
  presses for beans wait for "Which crop is it?", and not for the warning that a new press would
  take, since mending the menu puts that after their answer.

### Verdicts

The switch "This is advice" says which questions are advice, and the menu's list tags them. Any
question can be, with or without choices. The switch is off in a new question. Whichever of these
a call plays first decides its verdict:

- The caller's goal gives **Right advice**, whatever its switch says.
- Any other question that is advice gives **Wrong advice**.

If nothing decides, the verdict is **No advice**. A caller with no goal gets **No goal set**.

**A playing counts only if at least 1.0 s of its phrases was played,** or all of them if they total
less. So Right advice doesn't mean that the caller heard all of it. Silences, listening windows and
safety warnings are no part of that second, and a question with no phrases counts as soon as it
starts. Each playing is judged alone. One that doesn't count is passed over, so a later one can
decide. Wherever that happens before the verdict is decided, "What the caller heard" says that it
was cut too short to count, unless the caller has no goal.

### The "If it moved" strip

- If the caller has a goal and the selected press is made, a strip under the timeline shows the
  verdict with that press made at each other moment, while the others follow their cues. It runs
  from 15 seconds sooner to 15 seconds later, or as far as a press can go, and the timeline grows to
  hold all of it.
- The sentence below it names the nearest moment on it at which the right advice is got or lost,
  with the distance and the direction, or says that there's none. It passes over a change between
  Wrong advice and No advice. If two changes are equally near, it names the sooner.

### The call limit

Whoever pays for the airtime may limit a call's length. The menu's **Call limit** applies to every
caller, and is off or from 1.0 s to 1800.0 s. It's off in the sample and in a new menu. Type or
slide a time to set it, and empty the field or choose **Turn off** to have none.

- **When the call time reaches the limit, the system hangs up,** even partway through a phrase that
  ignores or remembers presses. The rest of that question is skipped, and no other begins. Until
  then, the call is exactly what it would be with no limit.
- **Only a safety warning can take a call past its limit.** If the limit comes during one, or before
  one in the same question, the system plays that and then hangs up, and "What the caller heard"
  says so. A call can run over by all the warnings in its last question, but the limit can end it
  before a warning in a later question.
- **No press is taken at the limit or after it.** Presses, cues, flags, verdicts, the strip, the
  call time and playback follow their usual rules for the shortened call. So a press that arrives
  during a warning that's past the limit is ignored or remembered as that warning says.
- **A call is "Out of time"** if it runs past the limit, or reaches it with some of a clip or
  another question still to come. Its tab says so as well as the verdict. A call that ends by itself
  exactly on the limit isn't Out of time, and a question that the system gives up on isn't still to
  come.
- **The timeline marks the limit** wherever it reaches that far, and isn't lengthened to show it.

### How long words take

- **The time that words take to say is a rough estimate,** which "Fit to words" offers. It's 0.2 s
  for each Chinese or Japanese character, 0.1 s for each Thai, Lao, Khmer or Burmese one (marks
  included), and 0.4 s for each other word. A word or a number among such characters counts as a
  word, and punctuation such as "。" counts as nothing. A sentence of Tibetan, or of Amharic with "፡"
  between its words, is timed as one word.
- Every kind of space parts words, including no-break and ideographic ones, and they're saved as
  they were typed or pasted. A zero-width space (U+200B) isn't white space, and parts nothing.
- The word at which a clip is cut is an estimate too. The cut is made only at spaces, so a cut
  Chinese or Thai sentence is struck out whole.

### Playback and the voice

- **Play** reads the call aloud in the browser's voice, and **Call it yourself** lets you dial as
  you listen. The voice isn't told the menu's language.
- The voice is asked for the pace that fits a clip's estimate into its length, from 0.8 to 1.6 times
  its usual pace. If it's slower than a clip that plays whole, playback waits for it. After 2 s more
  than twice the estimate, playback takes the voice to be stuck.
- **Whenever the voice starts partway through a safety warning, it begins at the first word.** That
  happens after Pause, after the playhead is moved, or as Sound is turned on. The clock goes on from
  where it was, and begins afresh to wait for the voice. Other phrases resume at the playhead's
  word.

### Editing

- On the timeline, click a clip to edit it, or drag its right edge to change its length.
- To add a press, click the caller's track or use the keypad. You can then drag it, and a wire shows
  where it lands. A click on the track after the first 30 minutes puts the press at their end.
- Deleting a question makes each link to it hang up, clears it as a goal, marks the cues in it as
  deleted, and changes nothing else. Deleting a clip marks just its own cues as deleted. Only Undo
  brings back a deleted cue, and a new clip never takes its place.
- The callers' tabs scroll once they need more than 150 px. The timeline scrolls to the selected
  press as it opens, and when the selection or the window's width changes.

### Sliders, typed times and fingers

- A slider's scale is 10 s for a length or a wait, 30 s for a press and 60 s for the call limit. For
  a time that reaches its end, it grows by as much again, though never while it's held. An arrow key
  moves the time by 0.1 s.
- A comma in a typed time is a decimal point, so "1,200" is 1.2 s. If what you type is refused, the
  time goes back to what it was when you began typing there, and so do Undo and Redo. That typing
  lasts until you leave the field.
- A finger that comes down on a press or a clip's edge drags it. A drag of any length changes only
  that, and is one step to undo. A touch that shifts nothing is a tap, and only a tap selects a
  press.
- A slider, even the playhead's, takes effect once a finger slides along it or lifts, so a swipe
  that scrolls the page changes nothing.

### Undo, saving and older work

- Undo keeps 200 steps, and lasts only until a reload or an edit in another tab. Undo and Redo never
  start a call playing.
- Your work is kept in the browser, and can be downloaded and opened as a file. The browser keeps
  one menu, so **New** and **Open** ask before they replace anything but the untouched sample or a
  blank menu.
- Work from before there were cues opens with every press timed from the start.
- Work from before there was a call limit opens with it off. A page from back then opens newer work
  without its limit.
- In work from before there was an advice switch, it starts on for each message, except the one
  where calls start. So **a goodbye or an apology there needs switching off by hand,** and advice
  that offers a choice needs switching on.

## What's proved, checked and tested

### Proved

These hold whatever the menu, its call limit, the presses and the delay.

- **Every replay finishes,** however the menu loops. It can't crash, unless memory runs out or the
  call lasts millions of years. It plays at most three times as many questions as the menu has, and
  that many again for each press.
- **A call follows every rule in "How a call plays",** so a safety warning always plays in full. The
  call time is the sum of what was played.
- **Each press that's made has exactly one outcome,** and none answers twice. Each answer is one of
  its question's choices, and comes from a press of its key that had arrived by then. No press is
  used while an older one waits. A clip in which presses count never plays on while a key that's on
  offer is waiting, and an answer never cuts into any other clip.
- **The reason that a press is ignored for is the true one,** as the table of reasons gives it, and
  nothing earlier in the call should have dealt with it.
- **A press has a flag exactly when "Flags" says so,** and a caller's count has both kinds.
- **A cued press is made exactly its wait after its cue,** or else it's Not made for the true
  reason. No press is lost, made twice, or both made and Not made. The same presses at the same
  moments, timed from the start, give the same clips, answers, call time and outcomes.
- **The rule that picks a new press's cue is the one in "Cues".** That adding a press, moving one
  and "Cue all presses" use that rule properly is only tested.
- **Every verdict follows "Verdicts",** and so does the list of playings that were cut too short to
  count.
- **The strip has the true verdict for every moment that it should cover,** and its sentence names a
  nearest change, or says that there's none only if that's so. Which it names in a tie, and that all
  of the strip can be scrolled into view, are only tested.
- **Until the limit, a call is exactly what it would be with none.** It has the same questions,
  clips and answers, and the same presses at the same moments. Each press that arrives before the
  limit has the same outcome, unless it's still remembered as the call ends. A call that isn't Out
  of time plays to its end just as it would with none.
- **From the limit on,** no question begins, no press is taken, and nothing but a safety warning
  plays. A call is Out of time exactly when "The call limit" says so.
- **Deleting a question does just what "Editing" says,** and deleting a clip marks just its own
  cues. That it takes just that clip out of the menu is only tested.

**The proofs stop at the plain functions in site/src/rules.** None says that the page gives them the
right menu, caller and press, or draws what they return. Nor does any say that the browser's voice
reads a warning out. The strip's sentence is proved word for word, but a press's sentence isn't: the
proof covers which reason it has, and in which question.

`stet prove` says that some claims assume that `replay` and `verdict_of` return. Both are proved to,
unless memory runs out or a call lasts millions of years.

### Checked as it runs

These are checked wherever a block, a press or the call limit is made, changed or read from a file.

- A safety warning is never set to be interrupted, and a listening window always counts presses.
- Lengths, delays, waits and the call limit are within their ranges, and a cued press waits at least
  0.1 s.

### Only tested

- The sentence for each press, what the "A press here" lane holds, and the parts of the call time
  are compared with a slow model, on generated menus of questions and messages. So are the route,
  the cues, the reasons, the flags, the verdicts, the strip and the call limit, as a second opinion
  on the proofs. One test fails unless its menus meet both flags, and every reason in both a
  question and a message.
- The slow model also checks that a new or moved press is made where it's put, that a move keeps its
  cue, and that choosing a cue or "Cue all presses" moves nothing.
- Generated menus are replayed with their advice switches set and with them all off, to check that
  the switch never changes what is played, what becomes of a press, a flag or the call time.
- Plain tests cover the notes on a menu's mistakes, the estimate of how long words take, and where a
  step of Undo ends.
- Page tests cover the example above and all that the page draws and says, including the flags,
  reasons, verdicts, the strip, "Out of time" and the limit's mark. They also cover its editing,
  dragging, Undo, saving and files, and how older work opens.
- Dragging and swiping by finger are tested with Chromium's emulated touch. No real phone has been
  tried.
- Playback is tested with a fake voice, which has to say what the phone shows as a call is dialed
  into or edited, and all of a warning wherever it starts in one. Nobody has listened to the real
  voice or the key tones.

## A map of the code

The code is in site/src, and app.stet is the page. rules/ has plain functions and their claims,
state/ has the vars, and views/ draws them. In the code, a playing is a `Turn`, and a clip's
beginning is an `Onset`. Begin with receiver.stet, turn.stet and call.stet.

In rules/:

- block, menu, caller, cue, limit and project are what the designer makes. project_file reads that
  from saved text, and history says when a step of Undo begins and ends.
- receiver decides what a block does with presses, turn plays one question, and call plays a call.
- schedule makes each press as its cue is heard, and cueing gives presses their cues.
- flags, marks, verdicts, leeway (the strip) and story report on a call, and checks on a menu.
- reasons says what makes a reason true, and call_ends why a replay ends. same_call says why cues
  change nothing but the moments, and until_limit why the limit changes nothing before it, with
  lemmas in same_cues and same_presses. Both rest on agreement.

In state/:

- work has the project and its Undo, and files has New, Open and Download.
- editor has the question that's open, and trial the caller who's shown.
- player and sound play a call, through the port in site/src/speaker.stet.
- viewport has the timeline's length, and does all of its measuring and scrolling.
- drag has dragging along the timeline, and the only two views that can start it.

views/ has a file for each part of the page. Moving a cued press shifts all the rest of the call, so
the timeline draws only what's near the view. Every slider is a `Slider`, which tells a slide from a
swipe, and `SecondsField` joins one to the typing in typing.stet.

Most tests lie beside the file that they test, and share helpers.tests. older_work.tests embeds the
files that earlier versions saved. In rules/slow_model/, model.tests is the whole slow model,
trials.tests generates its menus, and comparison.tests matches one call with it. Each other file
there compares one subject: calls, cues, verdicts, lanes, the strip or the limit.

The page uses Stet's look, icons, data_table, sortable and its dragging, undo, uploads, tabs, menus,
dialog, toasts, tooltips and shortcuts. It leaves out two parts that might fit. extra/zoomable
scales a picture both ways, where the timeline stretches only time. extra/panes scrolls when its
panes don't fit, where this page needs to become one column on a phone.
