// The buttons that choose a drawing tool.
import icons { Icon }
import ../rules/adding { Tool }
import ../state/tools

pub view Toolbox() {
  <div class="toolbox" role="group" aria-label="Add to the yard">
    for tool in Tool.all {
      <button
        class="ghost"
        aria-label="{tool.label} tool"
        aria-pressed={tools.tool == tool}
        on.click={tools.take_up(if tools.tool == tool { none } else { tool })}
      >
        match tool {
          :bund => <Icon name={icons.square}/>
          :wall => <Icon name={icons.brick_wall}/>
          :tank => <Icon name={icons.cylinder}/>
          :plinth => <Icon name={icons.layers_2}/>
          :pump => <Icon name={icons.fan}/>
        }
        {tool.label}
      </button>
    }
  </div>
}
