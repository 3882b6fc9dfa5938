// The controls for the player's own cave.
import icons { Icon }
import ./carve { Ground }
import ./double_press
import ./editing { Tool }
import ./game
import ./kept_caves { Entry }
import ./layout { most_ties }
import ./sharing { ShareButton }
import ./words

// It stands where one of the eight has its advice.
pub view OwnBar(entry: Entry) {
  <div class="advice own">
    <p>{words.about_entry(entry)}</p>
    if entry.own.sent is none {
      <button
        class="small"
        on.click={
          double_press.note_click(event)
          game.set_editing(true)
        }
      >
        <Icon name={icons.pencil}/>"Edit"
      </button>
    }
    <ShareButton class="small"/>
  </div>
}

pub view NameField(entry: Entry) {
  <input
    id="cave-name"
    class="rename"
    aria-label="Name"
    key={entry.id}
    value={entry.own.name[..]}
    on.change={editing.rename(value)}
  />
}

pub view Toolbar(entry: Entry) {
  <div class="toolbar">
    <div class="segmented" role="group" aria-label="Tool">
      <Brush ground={:water} label="Water"/>
      <Brush ground={:slot} label="Slot"/>
      <Brush ground={:rock} label="Rock"/>
      <ToolButton tool={:knob} label="Knob"><Icon name={icons.circle_dot}/></ToolButton>
      <ToolButton tool={:entrance} label="Entrance"><Icon name={icons.sun}/></ToolButton>
      <ToolButton tool={:chamber} label="Chamber"><Icon name={icons.gem}/></ToolButton>
    </div>
    <div class="segmented" role="group" aria-label="Brush">
      for width in 1..=3 {
        <button
          aria-pressed={editing.width == width}
          disabled={editing.tool is not :brush(_)}
          on.click={editing.set_width(width)}
        >
          "{width} m"
        </button>
      }
    </div>
    <select aria-label="Ties" value={entry.own.layout.ties} on.change={editing.set_ties(value)}>
      for ties in 0..=most_ties {
        <option value={ties}>{ties.with_noun("tie", "ties")}</option>
      }
    </select>
  </div>
}

view Brush(ground: Ground, label: Str) {
  <ToolButton tool={:brush(ground)} label={label}><i class="swatch {ground.name}"></i></ToolButton>
}

view ToolButton(tool: Tool, label: Str, children: view()) {
  <button class="tool" aria-pressed={editing.tool == tool} on.click={editing.choose(tool)}>
    children()
    <span>{label}</span>
  </button>
}
