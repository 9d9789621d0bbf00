// The row of tools that the viewer can hold, and the button that takes back a stroke.
import icons { Icon }
import ./controls
import ./hand { Tool }

pub view ToolPicker() {
  <div class="segmented" role="group" aria-label="Tools">
    for tool in Tool.all {
      <button
        aria-label={tool.label}
        data-tip={tool.label}
        aria-pressed={tool == controls.tool}
        on.click={controls.pick(tool)}
      >
        match tool {
          :drill => <Icon name={icons.flame}/>
          :water => <Icon name={icons.droplets}/>
          :awl => <Icon name={icons.circle_dot}/>
          :cloth => <Icon name={icons.eraser}/>
        }
        <span class="wide-only">{tool.label}</span>
      </button>
    }
  </div>
}

// The key replaces a button that's disabled while it has the focus, so the shortcuts still work.
pub view TakeBack() {
  <button
    key={controls.can_take_back}
    disabled={not controls.can_take_back}
    class="take-back"
    aria-label="Take back"
    data-tip="Take back"
    on.click={controls.take_back()}
  >
    <Icon name={icons.undo_2}/>
    <span>"Take back"</span>
  </button>
}
