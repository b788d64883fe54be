// The tools and "Room heat", with the caption above them.
import icons { Drawing, Icon }
import widgets/shortcuts { Command, Listener }
import widgets/tooltips { Tooltips }
import ../controls { Tool }
import ./caption
import ./room
import ./turns

var listener = Listener()
live commands = Tool.all.map(tool => Command { id: tool, label: tool.label, keys: key_for(tool) })

fn key_for(tool: Tool) -> Text { "{Int(tool) + 1}" }

pub fn hear_key(event: KeyEvent) {
  if @listener.press(event, @commands) is some(tool) { turns.pick_up(tool) }
}

table icon_for(tool: Tool) -> Drawing {
  :magnet => icons.magnet
  :flaws  => icons.sparkles
  :mend   => icons.eraser
  :flame  => icons.flame
  :ice    => icons.snowflake
}

pub view Toolbar() {
  <footer>
    <p id="caption" role="status">{caption.words}</p>
    <div class="segmented" role="group" aria-label="Tools">
      for tool in Tool.all {
        <button
          aria-pressed={tool == turns.in_effect.tool}
          data-tip={tool.label}
          data-tip-keys={key_for(tool)}
          on.click={turns.pick_up(tool)}
        >
          <Icon name={icon_for(tool)}/>{tool.label}
        </button>
      }
    </div>
    // A browser makes no click of a tap while another finger is holding a tool.
    <button
      class="room"
      aria-pressed={room.is_at_work}
      on.click={turns.call_room()}
      on.pointerup={if event.touch { turns.call_room() }}
    >
      <Icon name={icons.thermometer}/>"Room heat"
    </button>
    <Tooltips/>
  </footer>
}
