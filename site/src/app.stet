import widgets/tooltips { Tooltips }
import ./opening
import ./stage { Stage }
import ./traps

view Page() {
  <main>
    <article>
      <opening.Guess/>
      <opening.Walk/>
      <opening.Release/>
      <opening.Receipts/>
      <traps.DeadEnd/>
      <traps.Circle/>
      <traps.Jump/>
    </article>
    <Stage/>
    <Tooltips/>
  </main>
}
