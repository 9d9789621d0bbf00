// A dialog that says what's going on, and lists the keys.
import widgets/dialog { Dialog }
import widgets/shortcuts
import ./commands { commands }
import ./controls

pub view Help() {
  <Dialog class="help" aria-label="Help" on.close={controls.show_help(false)}>
    <h2 tabindex="-1" autofocus>"Why does it branch?"</h2>
    <p>
      "The glass leaves too little air for a flame, so the paper smolders. Any tip that pokes ahead "
      "gets to the oxygen first, and starves the edge on either side of it. When a tip grows too "
      "broad, its own middle starves, and it forks."
    </p>
    <p>
      "Embers crawl into the draft, since that's where the fresh air comes from. Turn the dial to "
      "steer them. A strong draft feeds one broad front, and a faint one leaves lace."
    </p>
    <p>"With no pointer, Tab to the sheet. The arrow keys move the tool, and Space presses it."</p>
    <shortcuts.Sheet commands={commands}/>
    <footer>
      <button class="primary" on.click={controls.show_help(false)}>"Back to the fire"</button>
    </footer>
  </Dialog>
}
