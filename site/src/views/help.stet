import widgets/shortcuts
import /site/src/commands
import ./panel { Panel }

pub view HelpPanel() {
  <Panel title="How it works">
    <ul>
      <li>
        <b>"References mark the lines between grades. "</b>
        "Each is the cloudiest piece of the grade before it, so a piece that looks just like one takes the clearer grade."
      </li>
      <li>
        <b>"A grade has to be shown. "</b>
        "A piece gets one when your comparisons put it between two references. They join up: if A is clearer than B, and B than C, then A is clearer than C."
      </li>
      <li>
        <b>"Some questions are repeats. "</b>
        "You're told afterward. If your answers can't all be right, the pieces involved wait until you've looked again."
      </li>
      <li>
        <b>"A grade can be checked. "</b>
        "It's confirmed once no single comparison decides it, and a blind round asks for what's missing. A piece is borderline if you've ever called it the same as the reference beside it, or put it on the other side."
      </li>
      <li>
        <b>"A reference can be replaced. "</b>
        "Every comparison is kept, and you're asked only what they no longer settle."
      </li>
    </ul>
    <shortcuts.Sheet commands={commands.all}/>
  </Panel>
}

// These stand beside the practice tray, for someone who has just arrived.
pub view Tips() {
  <section class="tips">
    <h2>"Things to try"</h2>
    <ul>
      <li>"Judge these pictures by how well the lines show through. Color doesn't count."</li>
      <li>"Drag a graded piece to the wrong column."</li>
      <li>"Click a reference, and replace it."</li>
      <li>"With real amber on your desk, switch to " <b>"My tray"</b> "."</li>
    </ul>
  </section>
}
