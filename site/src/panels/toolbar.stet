// The row of tools under the meadow.
import icons { Icon }
import ../game
import ../rules/channel { Ground }
import ../rules/tracing { Dye }
import ../tools { Tool }
import ./help

pub view Toolbar() {
  <div class="toolbar">
    <p class="hint">{help.next_step()}</p>
    <div role="group" aria-label="Dyes">
      for dye in Dye.all[..game.level.bottles] {
        <ToolButton tool={:bottle(dye)} label={dye.label}>
          <span class="flask dye-{dye.name}"><Icon name={icons.flask_round}/></span>
        </ToolButton>
      }
    </div>
    <div role="group" aria-label="Earthworks">
      <ToolButton tool={:dam} label="Dam ×{game.round.kit.dams}">
        <Icon name={icons.fence}/>
      </ToolButton>
      <ToolButton tool={:drill} label="Drill ×{game.round.kit.borings}">
        <Icon name={icons.drill}/>
      </ToolButton>
    </div>
    <div role="group" aria-label="Pencils">
      <Pencil kind={:passage} label="Passage"/>
      <Pencil kind={:pool} label="Pool"/>
      <Pencil kind={:gravel} label="Gravel"/>
      if game.level.has_junctions {
        <ToolButton tool={:junction} label="Junction">
          <span class="chalk-pin"><Icon name={icons.map_pin}/></span>
        </ToolButton>
      }
    </div>
    <button class="ghost tool" aria-pressed={game.is_hurrying} on.click={game.toggle_hurry()}>
      <Icon name={icons.fast_forward}/>
      "Hurry"
    </button>
  </div>
}

view Pencil(kind: Ground, label: Str) {
  <ToolButton tool={:pencil(kind)} label={label}>
    <span class="chalk-{kind.name}"><Icon name={icons.pencil}/></span>
  </ToolButton>
}

view ToolButton(tool: Tool, label: Str, children: view()) {
  <button
    class="ghost tool"
    aria-pressed={tools.held == tool}
    disabled={not tools.is_available(tool)}
    on.click={tools.pick_up(tool)}
  >
    children()
    {label}
  </button>
}
