import widgets/tooltips { Tooltips }
import ./farm
import ./opening
import ./stage { Stage }
import ./traps

view Page() {
  <main>
    <article>
      <opening.Guess/>
      <opening.Walk/>
      <opening.Release/>
      <opening.Receipts/>
      <traps.DeadEnd/>
      <traps.Circle/>
      <traps.Jump/>
      <farm.Weighing/>
    </article>
    <Stage/>
    <Tooltips/>
  </main>
}
