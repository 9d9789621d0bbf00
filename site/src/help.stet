// A dialog that says what's going on, and lists the keys.
import widgets/dialog { Dialog }
import widgets/shortcuts
import ./commands { commands }
import ./controls

pub view Help() {
  <Dialog class="help" aria-label="Help" on.close={controls.show_help(false)}>
    <h2 tabindex="-1" autofocus>"Why does it branch?"</h2>
    <p>
      "The glass leaves too little air for a flame, so the paper smolders. Any tip that pokes ahead "
      "gets to the oxygen first, and starves the edge on either side of it. When a tip grows too "
      "broad, its own middle starves, and it forks."
    </p>
    <p>
      "Embers crawl into the draft, since that's where the fresh air comes from. Turn the dial to "
      "steer them. A strong draft feeds one broad front, and a faint one leaves lace."
    </p>
    <h3>"Slips"</h3>
    <p>
      "Take back, or Z, undoes your latest stroke of water or air holes, and gives back what it cost "
      "on a trial. There's only one step back. Using the cloth makes a stroke final. On a trial, so "
      "does the fire, once it has boiled the stroke's water or drawn air through its holes."
    </p>
    <h3>"Trials"</h3>
    <p>
      "The Fresh sheet menu has four trials. Each is laid cold, so prepare it first. Then drill in the "
      "start mark, which is the red flame, or press E. You win if the fire touches every ring before "
      "it touches any flower. You lose if a flower burns, or if the fire goes out."
    </p>
    <p>
      "Water and holes are counted, and the draft may be locked. A drop pays for up to 10 cells of "
      "one stroke, which is a little over one of the paper's small squares. The cloth gives "
      "nothing back. Your score is how much of the sheet is char when you win, so lower is better. "
      "R tries again, and N goes to the next trial."
    </p>
    <h3>"Keys"</h3>
    <p>"With no pointer, Tab to the sheet. The arrow keys move the tool, and Space presses it."</p>
    <shortcuts.Sheet commands={commands}/>
    <footer>
      <button class="primary" on.click={controls.show_help(false)}>"Back to the fire"</button>
    </footer>
  </Dialog>
}
