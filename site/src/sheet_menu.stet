// The menu of fresh sheets.
import icons { Icon }
import widgets/menus { Menu, MenuItem }
import ./controls
import ./study { Study }

pub view SheetMenu() {
  <Menu aria-label="Fresh sheet" popup_class="sheets">
    view label() {
      <Icon name={icons.scroll}/>
      <span class="wide-only">"Fresh sheet"</span>
    }

    for study in Study.all {
      <MenuItem aria-label={study.title} on.click={controls.choose(study)}>
        <span>{study.title} <small class="muted">{study.caption}</small></span>
      </MenuItem>
    }
  </Menu>
}
