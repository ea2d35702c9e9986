// The tools beside the map, and the line that says what to do with the one that's in hand.
import icons { Drawing, Icon }
import widgets/floating { Placement }
import widgets/menus { Menu, MenuItem }
import ../rules/catalog { Crew, Model }
import ../rules/ground { Purpose }
import ../rules/plan { Placeable }
import ../state/editor
import ../state/tools { Tool }
import ./symbols

pub view Toolbox() {
  tool = tools.tool

  <div class="toolbox" role="group" aria-label="Tools">
    <ToolButton label="Move" icon={icons.mouse_pointer_2} picks={:hand} is_on={tool is :hand}/>
    <ToolButton
      label="Cable"
      icon={icons.cable}
      picks={:cable(none, [])}
      is_on={tool is :cable(_, _)}
    />
    <ToolButton label="Path" icon={icons.footprints} picks={:path([])} is_on={tool is :path(_)}/>
    <hr/>
    <ToolButton
      label="Generator"
      icon={icons.zap}
      picks={:placing(:generator)}
      is_on={tool is :placing(:generator)}
    />
    <ToolButton
      label="Board"
      icon={icons.split}
      picks={:placing(:board)}
      is_on={tool is :placing(:board)}
    />
    <ApplianceMenu/>
    <CanopyMenu/>
  </div>
}

view ToolButton(label: Str, icon: Drawing, picks: Tool, is_on: Bool) {
  <button class="tool" aria-pressed={is_on} on.click={tools.pick(picks)}>
    <Icon name={icon}/>{label}
  </button>
}

view ApplianceMenu() {
  <Menu
    class="tool"
    data-on={tools.tool is :placing(:appliance(_))}
    placement={Placement { side: :right }}
  >
    view label() { <Icon name={icons.fan}/>"Appliance" }
    for crew in Crew.all key crew.name {
      <div role="group" aria-label={crew.label}>
        <small class="heading" aria-hidden="true">{crew.label}</small>
        for model in Model.all.filter(it => it.crew == crew) key model.name {
          <MenuItem
            aria-label="Add {model.label}"
            on.click={tools.pick(:placing(:appliance(model)))}
          >
            <Icon name={symbols.model_icon(model)}/>
            {model.label}
            <small class="detail">"{model.watts.with_commas()} W"</small>
          </MenuItem>
        }
      </div>
    }
  </Menu>
}

view CanopyMenu() {
  <Menu
    class="tool"
    data-on={tools.tool is :placing(:canopy(_))}
    placement={Placement { side: :right }}
  >
    view label() { <Icon name={icons.tent}/>"Canopy" }
    for purpose in [Purpose.guests, :band, :caterers] key purpose.name {
      <MenuItem
        aria-label="Add canopy: {purpose.label}"
        on.click={tools.pick(:placing(:canopy(purpose)))}
      >
        {purpose.label}
        <small class="detail">"{purpose.width} × {purpose.depth} m"</small>
      </MenuItem>
    }
  </Menu>
}

fn instruction(tool: Tool) -> Text {
  match tool {
    :hand if editor.survey.supplies.is_empty() =>
      "Put down canopies, appliances and a generator, then lay cables."
    :hand => "Drag a generator away from the couple, and watch what it costs in volts."
    :placing(thing) => "{thing.label()}: click where it goes."
    :cable(none, _) => "Click the generator, board or appliance where the cable starts."
    :cable(some(start), _) =>
      "From {editor.survey.name_of(start)}: click the other end, or the grass for a bend."
    :path(_) => "Click each corner of the path that guests will walk."
  }
}

pub view Hint() {
  <div class="hint" class.busy={tools.tool is not :hand}>
    <p id="hint" role="status">{instruction(tools.tool)}</p>
    if tools.tool is :placing(thing) {
      <button class="small" on.click={tools.place(thing, editor.saved.ground.middle())}>
        "Put it in the middle"
      </button>
    }
    if tools.tool is :path([]) {
      <button class="small" on.click={tools.place_path(editor.saved.ground.middle())}>
        "Put it in the middle"
      </button>
    } else if tools.tool is :path(corners) {
      <button class="small" disabled={corners.size < 2} on.click={tools.finish_path()}>
        "Finish path"
      </button>
    }
    if tools.tool is not :hand {
      <button class="small ghost" on.click={tools.discard_tool()}>
        if tools.tool is :cable(none, _) { "Done" } else { "Cancel" }
      </button>
    }
  </div>
}
