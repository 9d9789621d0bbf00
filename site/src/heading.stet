// The bar along the top of the page.
import icons { Icon }
import widgets/tooltips { Tooltips }
import ./controls
import ./reports
import ./session

pub view Heading() {
  <header>
    <h1>"Embers Short of Air"</h1>
    <p class="caption">
      <b>{session.plan.title()}</b>
      if session.plan is :study(study) { <span class="wide-only">{study.caption}</span> }
    </p>
    if reports.tally is some(tally) {
      <p class="tally wide-only">"Char {tally.char_percent}% · Fresh air {tally.fresh_percent}%"</p>
    }
    <div class="switches">
      <button
        class="ghost icon"
        aria-label="Show the oxygen"
        data-tip="Show the oxygen"
        aria-pressed={controls.shows_oxygen}
        on.click={controls.toggle_oxygen()}
      >
        <Icon name={icons.wind}/>
      </button>
      <button
        class="ghost icon"
        aria-label="Dim the lamp"
        data-tip="Dim the lamp"
        aria-pressed={controls.is_lamp_low}
        on.click={controls.toggle_lamp()}
      >
        <Icon name={icons.moon}/>
      </button>
      <button
        class="ghost icon"
        aria-label="Help"
        data-tip="Help"
        on.click={controls.show_help(true)}
      >
        <Icon name={icons.info}/>
      </button>
    </div>
    <Tooltips/>
  </header>
}
