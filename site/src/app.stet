import widgets/tooltips { Tooltips }
import ./closing { Closing }
import ./farm
import ./opening
import ./stage { Stage }
import ./traps
import ./turns { Turns }
import ./wiring
import ./workshop { Workshop }

view Page() {
  <main class.stage-up={turns.is_stage_up} on.keydown.escape={wiring.cancel()}>
    <Turns/>
    <div class="spread">
      <article class="story">
        <opening.Guess/>
        <opening.Walk/>
        <opening.Release/>
        <opening.Receipts/>
        <traps.DeadEnd/>
        <traps.Circle/>
        <traps.Jump/>
        <farm.Weighing/>
        <Workshop/>
      </article>
      <Stage/>
    </div>
    <Closing/>
    <Tooltips/>
  </main>
}
