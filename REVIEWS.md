# Reviews

## 2027-01-08, at e0093a1

One bug, in how the strip is drawn. No verdict, flag, reason or call time was found to be wrong.

### What was tried

All of it was on the built page, in Chromium.

- 2,000 generated menus with cues, delays and limits on and around the call's end. Each tab, route
  and press's row agreed with a separate model that plays a tenth at a time.
- About 2,000 random clicks, drags and keys. After each, the fields, the saved work and the edges of
  the strip's stretches agreed with that model. Undoing all, redoing all and reloading lost nothing.
- Odd times and odd names; files that are cut short, doubled, empty or have a bad limit; full or
  unreadable storage; two tabs; replacing work and getting it back.
- Playback and "Call it yourself" up to the limit, with a slow fake voice. No real voice was heard.
- 121 presses in one call, and 500 questions with 20 callers of 300 presses, where an edit takes
  1.7 s. With 60 questions and 40 presses it takes 0.1 s.

### Bug: the "If it moved" strip is cut off where the timeline ends

**Input.** In a window 1440 px wide, open the sample and set the call limit to 20.0. Choose Steady
Grace, select her second press (the 1 at 11.0 s), and scroll the timeline to its end.

**Right answer.** The strip runs to 26.0 s, and shows No advice from 18.4 s on. README.md says that
it shows what the caller would get "if the selected press came up to 15 seconds sooner or later".

**What it did.** The strip stops at 17.4 s, still green, and the sentence names only the change
5.4 s sooner. So it looks as if Grace may hesitate as long as she likes, when 7.4 s more would cost
her the advice. Nothing says that part of the strip is hidden, though zooming out shows it.

It needs no limit. Give a question a 4.0 s phrase in which presses count and a 10.0 s window, where
1 leads to 5.0 s of advice and no answer hangs up. Have a caller who wants that advice press 1 at
2.0 s. In a window 1100 px wide the strip is all green and ends at 10 s, above the sentence "Made
12.0 s later, this press would lose the right advice."

### For the owner to decide

Each of these was seen, and may be what's wanted. All but the last are in README.md.

1. **Should a safety warning take a call past its limit?** SPEC.md says that one always plays in
   full, and the ticket says that the system hangs up at the limit. With a limit of 7.1 s, Amina's
   warning *begins* at the limit, is shown "in full", and her call takes 10.1 s. A 300 s warning at
   the end of Topic makes every call 301.0 s under a limit of 1.0 s. If the real line drops at the
   limit, the page shows a warning that no farmer hears.
2. **Should the limit be able to part advice from its warning?** Put 5.0 s of spraying advice in one
   question and its warning in the next, with a limit of 5.0 s. The caller has Right advice and is
   Out of time, and "What the caller heard" doesn't mention the warning that they missed.
3. **Is one second of advice still enough, now that the limit can cut it?** At 12.7 s, Grace has
   Right advice from the words "Sow maize", and never hears when to sow.
4. **Should Enter finish a typed time?** With the limit off, type 15 and Enter, and then replace it
   with 0.9 without leaving the field. The limit goes back to off, and not to 15.0 s.
5. **Should an older page warn of a limit that it doesn't know?** The build before the limit opens
   newer work without it and says nothing. After one edit there, the limit is off in today's page.
6. **Should a cut Chinese or Thai phrase show what was heard?** One that's cut at 4.1 s of its 4.5 s
   is struck out whole, as if none of it had played.
7. **Should a click after the first 30 minutes be refused?** In a 35-minute call, a click on the
   track at 1902 s puts the press at 1800.0 s, and nothing says that it was moved.
8. **Should "1,200" be refused as a time?** A comma does for a point, so it sets a limit of 1.2 s,
   where 20 minutes may be meant. The field shows 1.2 once it's left.
