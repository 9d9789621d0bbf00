// The menu of fresh sheets.
import icons { Icon }
import widgets/menus { Menu, MenuItem }
import ./saved_bests
import ./session
import ./study { Study }
import ./trial { Trial }
import ./trial_panel { percent }

pub view SheetMenu() {
  <Menu aria-label="Fresh sheet" popup_class="sheets">
    view label() {
      <Icon name={icons.scroll}/>
      <span class="wide-only">"Fresh sheet"</span>
    }

    for study in Study.all {
      <MenuItem aria-label={study.title} on.click={session.choose(:study(study))}>
        <span>{study.title} <small class="muted">{study.caption}</small></span>
      </MenuItem>
    }
    <div role="group" aria-labelledby="trials">
      <h2 id="trials">"Trials"</h2>
      for trial in Trial.all {
        <MenuItem
          aria-label={trial.title}
          aria-describedby="best-{trial.name}"
          on.click={session.choose(:trial(trial))}
        >
          <span>
            {trial.title}
            <span id="best-{trial.name}" class="best">
              if saved_bests.best_of(trial) is some(best) { "Best: {percent(best)}" }
            </span>
            <small class="muted">{trial.aim()}</small>
          </span>
        </MenuItem>
      }
    </div>
  </Menu>
}
