import widgets/tooltips { Tooltips }
import ./closing { Closing }
import ./farm
import ./opening
import ./stage { Stage }
import ./traps
import ./wiring
import ./workshop { Workshop }

view Page() {
  <main on.keydown.escape={wiring.cancel()}>
    <div class="spread">
      <article class="story">
        <opening.Guess/>
        <opening.Walk/>
        <opening.Release/>
        <opening.Receipts/>
        <traps.DeadEnd/>
        <traps.Circle/>
        <traps.Jump/>
        <farm.Weighing/>
        <Workshop/>
      </article>
      <Stage/>
    </div>
    <Closing/>
    <Tooltips/>
  </main>
}
