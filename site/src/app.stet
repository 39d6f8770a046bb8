// Amber Clarity Ladder: a board that grades amber from side-by-side comparisons.
import ./views/grading_board { GradingBoard }
import ./views/stone { StonePaints }

view Page() {
  <div class="app">
    <StonePaints/>
    <header class="masthead">
      <h1>"Amber Clarity Ladder"</h1>
    </header>
    <main><GradingBoard/></main>
  </div>
}
