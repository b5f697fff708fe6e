// What the page is, and how to work it.
import widgets/dialog
import widgets/shortcuts
import ../state/keys

pub view Help() {
  <dialog.Dialog class="help" aria-label="How it works" on.close={keys.close_help()}>
    <header>
      <h2>"How it works"</h2>
      <button on.click={keys.close_help()}>"Close"</button>
    </header>
    <div class="parts">
      <div class="story">
        <h3>"Lay tiles"</h3>
        <p>
          "Each row is one pure tone, a semitone above the row under it. A brighter tile is louder, and its glaze is only for looks. The white line plays whatever it crosses."
        </p>
        <h3>"Keep to a scale"</h3>
        <p>
          "Choose a key and a scale, and the floor darkens on the rows outside it. Tile and Hold then lay each tile on the scale's nearest row, and only overtones in the scale are suggested. Tiles that you've already laid stay as they are, even when you move or copy them. Any note frees every row."
        </p>
        <h3>"Send ripples"</h3>
        <p>
          "A drip has a place in the pool, and a time on the strip above it. The line plays the floor as you see it through the water, so a tone that looks bent sounds bent. Your tiles stay where they are."
        </p>
        <h3>"Find the notes"</h3>
        <p>
          "Tones at two, three and four times a frequency are heard as one rich note. The strip under the pool names those notes. Pick one, and the page outlines tiles that would make it fuller, or sing it as a vowel."
        </p>
        <h3>"Move and repeat"</h3>
        <p>
          "Select a rectangle, and drag it from inside or step it with the buttons under the pool. What it covers or pushes past a wall comes back, until you let go. Paste lays a copy at the line."
        </p>
        <h3>"Without a mouse"</h3>
        <p>
          "In the pool, the arrow keys move and Enter uses the tool. Hold Shift to drag, or with Select to draw a rectangle. While something is selected, the arrow keys move that. K and C open the keys and the scales, where the arrows and Enter choose."
        </p>
      </div>
      <shortcuts.Sheet commands={keys.commands}/>
      <shortcuts.Sheet commands={keys.edits} aria-label="Keys for a selection"/>
    </div>
  </dialog.Dialog>
}
