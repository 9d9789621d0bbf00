// The row of tools that the viewer can hold.
import icons { Icon }
import ./controls
import ./hand { Tool }

pub view ToolPicker() {
  <div class="segmented" role="group" aria-label="Tools">
    for tool in Tool.all {
      <button
        aria-label={tool.label}
        data-tip={tool.label}
        aria-pressed={tool == controls.tool}
        on.click={controls.pick(tool)}
      >
        match tool {
          :drill => <Icon name={icons.flame}/>
          :water => <Icon name={icons.droplets}/>
          :awl => <Icon name={icons.circle_dot}/>
          :cloth => <Icon name={icons.eraser}/>
        }
        <span class="wide-only">{tool.label}</span>
      </button>
    }
  </div>
}
