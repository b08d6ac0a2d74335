// The blocks of the open question, to arrange and to edit.
import icons { Icon }
import extra/sortable { Sortable }
import ../rules/block { Block, Kind, PressRule, allows, longest_block, speaking_time }
import ../rules/tenths { seconds }
import ../state/editor
import ./seconds_field { SecondsField }

table rule_hint(kind: Kind, rule: PressRule) -> Str {
  :window  | _           => "The system waits, and the first press that’s a choice answers the question."
  :warning | :remembered => "It always plays in full. A press is kept until presses next count."
  :warning | _           => "It always plays in full, even if the question has been answered."
  _        | :counted    => "A press that’s a choice interrupts this, and answers the question."
  _        | :remembered => "A press is kept until presses next count, even in a later question."
  _        | :ignored    => "This can’t be interrupted, and a press is thrown away."
}

pub view Blocks(blocks: List<Block>) {
  <Sortable
    class="blocks"
    items={blocks}
    id={block => block.id}
    name={block => block.title()}
    label="Blocks"
    by_handle_only={true}
    on.move={editor.change_question(it => value.apply(edit it.blocks, block => block.id))}
  >
    view row(block) { <BlockRow block={block}/> }
  </Sortable>
  <div class="adders">
    <Adder kind={:phrase} label="Phrase"/>
    <Adder kind={:silence} label="Silence"/>
    <Adder kind={:window} label="Listen"/>
    <Adder kind={:warning} label="Warning"/>
  </div>
}

view Adder(kind: Kind, label: Str) {
  <button
    class="small kind-{kind.name}"
    aria-label="Add a {kind.label.lower_ascii()}"
    on.click={add_block(kind)}
  >
    <Icon name={icons.plus}/>{label}
  </button>
}

fn add_block(kind: Kind) {
  editor.add_block(kind)
  if kind.is_spoken { Window.focus("block-words") }
}

view BlockRow(block: Block) {
  live is_open = editor.block_id == block.id

  <div class="block kind-{block.kind.name}" id="block-{block.id}">
    <button class="plain summary" aria-expanded={@is_open} on.click={editor.toggle_block(block.id)}>
      <span class="block-title">
        if block.kind == :warning { <Icon name={icons.triangle_alert}/>" " }
        {block.title()}
      </span>
      <span class="length">{seconds(block.length)}</span>
      <span class="block-rule rule-{block.rule.name}">{block.rule.label}</span>
    </button>
    if @is_open { <BlockForm block={block}/> }
  </div>
}

view BlockForm(block: Block) {
  <div class="form">
    if block.kind.is_spoken { <PhraseFields block={block}/> }
    <SecondsField
      label="Length"
      tenths={block.length}
      least={1}
      most={longest_block}
      usual_most={100}
      on.set={editor.change_block(it => it.length = value, field: "length")}
    />
    if block.kind != :window { <RulePicker block={block}/> }
    <small class="muted">{rule_hint(block.kind, block.rule)}</small>
    <div class="row">
      if block.kind.is_spoken and not block.words.is_blank() {
        fitted = speaking_time(block.words)
        <button
          class="small"
          disabled={fitted == block.length}
          on.click={editor.change_block(it => it.length = fitted)}
        >
          "Fit to words ({seconds(fitted)})"
        </button>
      }
      <button class="small ghost end" on.click={editor.remove_block(block.id)}>
        <Icon name={icons.trash_2}/>"Remove block"
      </button>
    </div>
  </div>
}

view PhraseFields(block: Block) {
  <textarea
    aria-label="Words"
    placeholder="What does the clip say?"
    id="block-words"
    value={block.words}
    on.input={editor.change_block(it => it.words = value, field: "words")}
  ></textarea>
  <label>
    <input
      type="checkbox"
      role="switch"
      checked={block.kind == :warning}
      on.change={editor.change_block(it => it = it.as_warning(checked))}
    />
    "This is a safety warning"
  </label>
}

view RulePicker(block: Block) {
  <div class="picker">
    <span>"A press"</span>
    <div class="segmented" role="group" aria-label="What a press does here">
      for rule in PressRule.all {
        <button
          class="small"
          aria-pressed={block.rule == rule}
          disabled={not allows(block.kind, rule)}
          on.click={editor.change_block(it => it.rule = rule)}
        >
          {rule.label}
        </button>
      }
    </div>
  </div>
}
