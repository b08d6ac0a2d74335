import widgets/dialog
import widgets/shortcuts
import ../rules/marks { Mark }
import ../state/commands

table meaning(mark: Mark) -> Str {
  :used     => "It answered the question that the caller was hearing."
  :ignored  => "It answered nothing. Its row says why."
  :crossed  => "It was made during one question, and applied to another."
  :too_soon => "It was made less than a second after the last question with choices ended, so it may be meant for that one. Messages in between don’t hide it, and a repeat isn’t flagged."
  :not_made => "Its cue was never heard or was deleted, or it would fall after the first 30 minutes. Select it in its row to give it another cue."
}

pub view Help(on.close) {
  <dialog.Dialog class="help" aria-label="How it works" on.close={on.close()}>
    <div class="stack">
      <h2 tabindex="-1" autofocus>"How it works"</h2>
      <p>
        "A caller hears each phrase a little late, and their press takes as long again to get back. "
        "So a press that feels in time can land in the next question. "
        "On the timeline, follow each key’s wire up to where it lands."
      </p>
      <h3>"Try mending the sample"</h3>
      <ul>
        <li>
          <b>"Amina"</b>
          " just misses the first listening window. Drag its right edge to lengthen it."
        </li>
        <li>
          <b>"Joseph"</b>" presses 1 twice. Click “Which crop is it?”, and have it ignore presses."
        </li>
        <li>
          <b>"Wanjiru"</b>" knows the menu, and dials ahead. Have the greeting remember her press."
        </li>
      </ul>
      <h3>"Cues"</h3>
      <p>
        "Real callers react to what they hear, so a press can wait for a cue: one clip, the first or a later time that the caller hears it begin. "
        "It then follows that clip when you edit the menu. "
        "In the sample, only Wanjiru dials from memory, so her presses are timed from the start of the call."
      </p>
      <p>
        "A new press takes the last clip to begin, unless that question began less than a second ago. "
        "Select a press to change its cue or its wait, which the timeline draws as a hook from the clip to the key. "
        "Moving a press changes its wait, or gives it a new cue if no wait is left. "
        "“Cue all presses” gives a cue to those that are timed from the start."
      </p>
      <h3>"What becomes of a press"</h3>
      <dl class="marks">
        for mark in Mark.all {
          <dt><span class="tag mark-{mark.name}">{mark.label}</span></dt>
          <dd>{meaning(mark)}</dd>
        }
      </dl>
      <h3>"Who gets the right advice"</h3>
      <p>
        "Whichever plays first decides: the question that the caller wants, or any other advice. "
        "A playing counts only if at least a second of its phrases is played, or all of them if they’re shorter. "
        "Silences, listening windows and safety warnings are no part of that second. "
        "One that’s cut too short is passed over, so a later one can decide."
      </p>
      <h3>"The call limit"</h3>
      <p>
        "If whoever pays for the airtime limits a call’s length, set the menu’s “Call limit”, and the timeline marks it. "
        "At the limit the system hangs up, even partway through a phrase. It takes no more presses, and begins no other question. "
        "The caller is then “Out of time”, and may or may not have had their advice. "
        "A call that ends by itself exactly on the limit isn’t Out of time."
      </p>
      <p>
        "A safety warning still plays in full. "
        "If the limit comes during one, or before one in the same question, the system plays that and then hangs up."
      </p>
      <h3>"Fit to words"</h3>
      <p>
        "It’s a rough estimate: 0.2 s for each Chinese or Japanese character, "
        "0.1 s for each Thai, Lao, Khmer or Burmese one, and 0.4 s for each other word."
      </p>
      <h3>"Keys"</h3>
      <p>
        "While a call plays, type digits to dial. "
        "On a press, the arrows move it (a second at a time with Shift), a digit changes it, and Delete removes it."
      </p>
      <shortcuts.Sheet commands={commands.all}/>
      <button class="primary" on.click={on.close()}>"Close"</button>
    </div>
  </dialog.Dialog>
}
