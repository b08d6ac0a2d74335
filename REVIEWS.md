# Reviews

## 2027-01-08, at e0093a1

One bug, in how the strip is drawn. No verdict, flag, reason or call time was found to be wrong.

### What was tried

All of it was on the built page, in Chromium.

- 2,000 generated menus with cues, delays and limits on and around the call's end. Each tab, route
  and press's row agreed with a separate model that plays a tenth at a time.
- About 2,000 random clicks, drags and keys. After each, the fields, the saved work and the edges of
  the strip's stretches agreed with that model. Undoing all, redoing all and reloading lost nothing.
- Odd times and odd names; files that are cut short, doubled, empty or have a bad limit; full or
  unreadable storage; two tabs; replacing work and getting it back.
- Playback and "Call it yourself" up to the limit, with a slow fake voice. No real voice was heard.
- 121 presses in one call, and 500 questions with 20 callers of 300 presses, where an edit takes
  1.7 s. With 60 questions and 40 presses it takes 0.1 s.

### Bug: the "If it moved" strip is cut off where the timeline ends

**Input.** In a window 1440 px wide, open the sample and set the call limit to 20.0. Choose Steady
Grace, select her second press (the 1 at 11.0 s), and scroll the timeline to its end.

**Right answer.** The strip runs to 26.0 s, and shows No advice from 18.4 s on. README.md says that
it shows what the caller would get "if the selected press came up to 15 seconds sooner or later".

**What it did.** The strip stops at 17.4 s, still green, and the sentence names only the change
5.4 s sooner. So it looks as if Grace may hesitate as long as she likes, when 7.4 s more would cost
her the advice. Nothing says that part of the strip is hidden, though zooming out shows it.

It needs no limit. Give a question a 4.0 s phrase in which presses count and a 10.0 s window, where
1 leads to 5.0 s of advice and no answer hangs up. Have a caller who wants that advice press 1 at
2.0 s. In a window 1100 px wide the strip is all green and ends at 10 s, above the sentence "Made
12.0 s later, this press would lose the right advice."

### For the owner to decide

Each of these was seen, and may be what's wanted. All but the last are in README.md.

1. **Should a safety warning take a call past its limit?** SPEC.md says that one always plays in
   full, and the ticket says that the system hangs up at the limit. With a limit of 7.1 s, Amina's
   warning *begins* at the limit, is shown "in full", and her call takes 10.1 s. A 300 s warning at
   the end of Topic makes every call 301.0 s under a limit of 1.0 s. If the real line drops at the
   limit, the page shows a warning that no farmer hears.
2. **Should the limit be able to part advice from its warning?** Put 5.0 s of spraying advice in one
   question and its warning in the next, with a limit of 5.0 s. The caller has Right advice and is
   Out of time, and "What the caller heard" doesn't mention the warning that they missed.
3. **Is one second of advice still enough, now that the limit can cut it?** At 12.7 s, Grace has
   Right advice from the words "Sow maize", and never hears when to sow.
4. **Should Enter finish a typed time?** With the limit off, type 15 and Enter, and then replace it
   with 0.9 without leaving the field. The limit goes back to off, and not to 15.0 s.
5. **Should an older page warn of a limit that it doesn't know?** The build before the limit opens
   newer work without it and says nothing. After one edit there, the limit is off in today's page.
6. **Should a cut Chinese or Thai phrase show what was heard?** One that's cut at 4.1 s of its 4.5 s
   is struck out whole, as if none of it had played.
7. **Should a click after the first 30 minutes be refused?** In a 35-minute call, a click on the
   track at 1902 s puts the press at 1800.0 s, and nothing says that it was moved.
8. **Should "1,200" be refused as a time?** A comma does for a point, so it sets a limit of 1.2 s,
   where 20 minutes may be meant. The field shows 1.2 once it's left.

## 2027-01-08, second review, at 03a97c6

Three bugs: one in dragging by touch, which can change a verdict, and two small ones about spoken
words. The code is as it was in the first review, so that one's bug and questions are still open.

### What was tried

It went where the first review didn't, on the built page in Chromium. Touch was emulated and the
voice was a fake that takes 0.4 s a word, so no real phone or voice was tried.

- Taps, swipes and drags by finger, and the layout from 320 to 1280 px wide with long times.
- The timeline's drawing, in 720 views of 30 generated calls, at every zoom and scrolled at random.
  The clips, keys and wires agreed with the transcript and the table, no lane had a gap, and the
  limit was marked in its place.
- Leaving the page and coming Back, also after an edit in another tab; storage that's blocked;
  Ctrl+Z inside fields and across callers; 200 steps of Undo; shortcuts in lists and in a dialog.
- Reordering clips by key, mouse and finger; pausing and dragging during playback; typing through an
  input method; other scripts and spaces; files in other encodings, from a later version or with
  huge ids.

### Bug 1: a short drag of a press by finger also adds a press of 1

**Input.** On a touch screen 390 px wide, open the sample and choose Steady Grace. Put a finger on
her first press (the 2 at 5.7 s), 10 px left of its middle, drag it 6 px to the right, and let go.

**Right answer.** The 2 moves to 5.9 s, and she still has Right advice, in 16.4 s. The same drag
with a mouse gives that. A move should only move the press.

**What it did.** It moved the 2, and also added a 1 at 5.4 s, where the finger had come down. The
new key covers most of the 2, and Grace has **Wrong advice**, in 15.0 s, with a flag and a press Not
made. Nothing says that a press was added, so it looks as if 0.2 s of hesitation cost her the
advice. One Undo removes the 1 and keeps the move.

It happened on each of the four presses tried, in drags of 6 to 14 px (0.2 to 0.5 s), though not
every time. It depends on where the finger lands and how wide it is. Drags of 18 px or more were
fine. A 12 px drag of a clip's edge has a like fault: it sets the length, and then the page jumps
about 2,400 px down, away from the timeline.

### Bug 2: pausing playback can drop much of a safety warning

**Input.** In the sample, leave the warning at 3.0 s and change its words to "Always wear gloves and
a mask to spray. Keep children and animals away from the field for two days." Play Amina's call.
When the clock waits for the voice at 11.7 s, choose Pause and then Play.

**Right answer.** The voice says the rest of the warning, or starts it again. SPEC.md says that a
warning always plays in full, and README.md that playback waits for a slower voice. With no pause,
it does say it all.

**What it did.** The voice stopped after "Keep children and", and went on with just "days." It never
said "animals away from the field for two". Only playback is affected.

### Bug 3: words with no-break spaces between them are timed as one word

**Input.** Paste "Always wear gloves and a mask to spray." as a clip's words, with no-break spaces
(U+00A0), as text copied from a web page or a PDF can have.

**Right answer.** "Fit to words" offers 3.2 s, since README.md gives 0.4 s for each word.

**What it did.** It offered 0.4 s for the whole warning.

### For the owner to decide

Each of these was seen, and may be what's wanted. The numbers go on from the first review's.

9. **Should scrolling by finger be able to edit the menu?** A swipe down the page that starts on the
   Call limit's slider scrolled, and also changed the limit from off to 30.5 s, which was saved. One
   on Line delay changed 0.4 s to 1.4 s. Any slider does this in Chromium, but on a phone these lie
   across much of the screen. A swipe up that starts on a clip's edge doesn't scroll, and 12 px of
   sideways drift made the greeting 0.4 s longer.
10. **Should Undo say that it keeps only 200 steps?** README.md names just a reload and another tab
    as its limits, and each dialed key is a step. After deleting a question and dialing 201 keys,
    Undo couldn't bring the question back.
11. **Should a double click on a choice's ✕ remove two choices?** On Topic's first, it removes both
    Pests and Planting, since the second row moves under the pointer.
12. **Should a menu have a language?** The page is marked as English, and the voice is never told
    otherwise, so it may misread or pass over Chinese or Thai words. That needs trying with a real
    voice. Also, a whole sentence of Tibetan, or of Amharic with "፡" between its words, is timed as
    one word, at 0.4 s.
