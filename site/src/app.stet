import widgets/tooltips { Tooltips }
import ./farm
import ./opening
import ./stage { Stage }
import ./traps
import ./wiring
import ./workshop { Workshop }

view Page() {
  <main on.keydown.escape={wiring.cancel()}>
    <article>
      <opening.Guess/>
      <opening.Walk/>
      <opening.Release/>
      <opening.Receipts/>
      <traps.DeadEnd/>
      <traps.Circle/>
      <traps.Jump/>
      <farm.Weighing/>
      <Workshop/>
    </article>
    <Stage/>
    <Tooltips/>
  </main>
}
