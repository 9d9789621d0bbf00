// The menu of fresh sheets.
import icons { Icon }
import widgets/menus { Menu, MenuItem }
import ./controls
import ./study { Study }
import ./trial { Trial }

pub view SheetMenu() {
  <Menu aria-label="Fresh sheet" popup_class="sheets">
    view label() {
      <Icon name={icons.scroll}/>
      <span class="wide-only">"Fresh sheet"</span>
    }

    for study in Study.all {
      <MenuItem aria-label={study.title} on.click={controls.choose(:study(study))}>
        <span>{study.title} <small class="muted">{study.caption}</small></span>
      </MenuItem>
    }
    <div role="group" aria-labelledby="trials">
      <h2 id="trials">"Trials"</h2>
      for trial in Trial.all {
        <MenuItem aria-label={trial.title} on.click={controls.choose(:trial(trial))}>
          <span>{trial.title} <small class="muted">{trial.aim()}</small></span>
        </MenuItem>
      }
    </div>
  </Menu>
}
