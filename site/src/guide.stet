// A few words on why it works, and on the keys.
import widgets/shortcuts
import ./commands
import ./showing
import ./wording { ordinal }

pub view Guide() {
  zoom = showing.zooms.first

  <aside class="sheet">
    <div>
      <h2>"Why steps come in families"</h2>
      <p>
        "Counting from step 0, every {ordinal(zoom)} note means steps 0, {zoom}, {zoom * 2} and so "
        "on, round and round the loop. For those to be the tune again, each step has to match the "
        "one that's {zoom} times as far along. The arcs over the grid show these pairs. Follow "
        "them, and you have a family."
      </p>
    </div>
    <div>
      <h2>"What to listen for"</h2>
      <p>
        "Whenever a slow copy starts a note, the fast one is starting the same note, so their "
        "balloons turn the same color. Untick the chimes to hear the tune that was hiding in them. "
        "Then click the hole: the slow copy speeds up and takes over, and you're back where you "
        "began."
      </p>
    </div>
    <div class="wide-only">
      <h2>"Keys"</h2>
      <p>"In the grid, use the arrows, or 1 to 8 for a pitch and 0 for a rest."</p>
      <shortcuts.Sheet commands={commands.all}/>
    </div>
  </aside>
}
