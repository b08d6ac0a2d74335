# Voice Menu Prompt Timer

An editor for spoken telephone menus. It lines up each phrase with the moments when a key press
counts, and replays hasty and hesitant callers over a slow line, so that you can see who would get
the wrong crop, and why.

It's a web page with no server, written in Stet. Stet's pages are experimental, and this one has
only been tried in Chromium.

    stet run --watch    # serves it on port 8080, and needs Node 22.15 or later
    stet test           # needs Chromium too
    stet prove
    stet release        # writes the site to site/dist

## Using it

It opens on a farm advice line that fails three of its four callers. **How it works** says how to
mend it.

- **Arrange the menu.** A question is a row of phrases, silences, listening windows and safety
  warnings. During each, a press counts, is remembered or is ignored. On the timeline, click a clip
  to edit it, or drag its right edge.
- **Say which questions are advice,** with the switch "This is advice". Any question can be, with or
  without choices, and the list tags those that are. It's off in a new question.
- **Place presses.** Click the caller's track or use the keypad, then drag the press and set the
  line delay. A wire shows where each press lands. If the caller has a goal, a strip shows what
  they'd get if the selected press came up to 15 seconds sooner or later.
- **Read the preview:** what the caller heard, what the system understood, and the call time.
- **Play the call** in the browser's voice, or choose **Call it yourself** and dial as you listen.

Your work is kept in the browser, and can be downloaded and opened as a file.

## Verdicts

Whichever of these a call reaches first decides its verdict:

- the question that the caller wants, whatever its switch says: **Right advice**
- any other question that is advice: **Wrong advice**

If it reaches neither, the verdict is **No advice**. A caller with no goal gets **No goal set**. The
"If it moved" strip and its sentence follow the same rule. A question is reached as soon as it
starts, even if a press cuts it short.

In work that was saved or downloaded before there was a switch, it starts on for each question with
no choices, except the one where calls start. So **in older work, a goodbye or an apology needs
switching off by hand,** and advice that offers a choice needs switching on.

## The rules that it keeps

These are **proved** of every replay that finishes, whatever the menu, the presses and the delay.

- **Each press is used once or is ignored.** Every press has exactly one outcome, and none answers
  twice. Each answer comes from a press of its key that had arrived by then. If a key that's on
  offer is remembered or arrives while presses count, the block takes an answer.
- **A safety warning always plays in full** in every question that the caller reaches, even if they
  answered before it began. Nothing plays over it.
- **A press that's made during one question and applied to another is flagged** as crossed. One
  that's made during the question that it answers never is.
- **A caller with a goal gets Wrong advice exactly when the call reaches other advice without having
  reached what they want.** The other three verdicts follow the rule above too.
- The call time is the sum of what was played, with no gap or overlap.
- Deleting a question leaves no link or goal that points to it.

These are **only tested.**

- That a replay finishes, the way that it takes through the menu, which of several presses is used,
  and the reason that each other is ignored. They're compared with a slow model, on generated menus.
- That the advice switch never changes what is played, what becomes of a press, a flag or the call
  time. Generated menus are replayed with their switches set and with them all off.
- The "Suspiciously soon" flag, the strip, and the notes on a menu's mistakes.
- All that the page draws and says, including the flags, reasons and verdicts, and its editing,
  dragging, undo, saving and files, including how older work opens.
- Playback, with a fake voice. Nobody has listened to the real voice or the key tones.

## What the brief left open

- An answer skips the rest of its question, apart from safety warnings.
- Remembered presses wait in order until presses next count, even in a later question, unless that
  question is set to forget them. A key that isn't on offer is ignored, and interrupts nothing.
- A press that arrives just as a block ends belongs to the next block.
- The delay applies each way, and a press is "made during" the question that the caller is
  *hearing*. A press that's taken by a repeat of the same question isn't flagged.
- A press that's made and used in the first second of a question that follows another hasn't
  crossed. It's probably a mistake all the same, so it's flagged as "Suspiciously soon".
- Presses are timed from the first sound that the caller hears. They move with the delay, but not
  when you edit the menu. Trial callers never hang up.
- The call time runs until the system hangs up, which the caller hears one delay later. The system
  gives up rather than play a question a fourth time since the last answer.
- Times are in tenths of a second. A block lasts up to 5 minutes, the delay is up to 2 seconds, and
  presses fall in the first 30 minutes.
- A clip is words and a length, and not a recording, so the word at which it's cut is an estimate.
  If the browser's voice is slower than a clip that plays whole, playback waits for it, unless it
  seems to be stuck.

## The code

In site/src, rules/ has plain functions and their claims, state/ has the vars, and views/ draws
them. Begin with receiver.stet, turn.stet, call.stet and findings.stet, in rules/.

It uses Stet's look, icons, data_table, sortable and its dragging, undo, uploads, tabs, menus,
dialog, toasts, tooltips and shortcuts. It leaves out two parts that might fit. extra/zoomable scales
a picture both ways, where the timeline stretches only time. extra/panes scrolls when its panes
don't fit, where this page needs to become one column on a phone.
