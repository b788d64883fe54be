// The tools, and a line that says what to do with the one in hand.
import icons { Drawing, Icon }
import widgets/shortcuts { Command, Listener }
import widgets/tooltips { Tooltips }
import ../controls { Tool }
import ./room
import ./turns

var listener = Listener()
live commands = Tool.all.map(tool => Command { id: tool, label: tool.label, keys: key_for(tool) })

fn key_for(tool: Tool) -> Text { "{Int(tool) + 1}" }

pub fn hear_key(event: KeyEvent) {
  if @listener.press(event, @commands) is some(tool) { turns.pick_up(tool) }
}

table icon_for(tool: Tool) -> Drawing {
  :magnet => icons.magnet
  :flaws  => icons.sparkles
  :mend   => icons.eraser
  :flame  => icons.flame
  :ice    => icons.snowflake
}

pub table hint_for(tool: Tool) -> Str {
  :magnet => "Drag slowly across the slab. Its tiny magnets turn the way you stroke, and give off heat."
  :flaws  => "Hold to sprinkle flaws. A wall costs nothing inside one, so it snags there."
  :mend   => "Rub out the flaws that hold a wall, and watch it jump."
  :flame  => "Hold to add heat. Iron that's hot enough forgets which way it pointed."
  :ice    => "Hold to take heat away. Cold cells can't pay to flip, so their walls freeze."
}

pub view Toolbar(caption: Str) {
  <footer>
    <p id="caption" role="status">{caption}</p>
    <div class="segmented" role="group" aria-label="Tools">
      for tool in Tool.all {
        <button
          aria-pressed={tool == turns.in_effect.tool}
          data-tip={tool.label}
          data-tip-keys={key_for(tool)}
          on.click={turns.pick_up(tool)}
        >
          <Icon name={icon_for(tool)}/>{tool.label}
        </button>
      }
    </div>
    // A browser makes no click of a tap while another finger is holding a tool.
    <button
      class="room"
      aria-pressed={room.is_at_work}
      on.click={turns.call_room()}
      on.pointerup={if event.touch { turns.call_room() }}
    >
      <Icon name={icons.thermometer}/>"Room heat"
    </button>
    <Tooltips/>
  </footer>
}
