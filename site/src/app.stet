import widgets/tooltips { Tooltips }
import ./map/wiring
import ./prose/closing { Closing }
import ./prose/opening
import ./prose/traps
import ./prose/weighing { Weighing }
import ./prose/workshop { Workshop }
import ./stage/stage { Stage }
import ./window/turns { Turns }

view Page() {
  <main class.stage-up={turns.is_stage_up} on.keydown.escape={wiring.cancel()}>
    <Turns/>
    <div class="spread">
      <article class="story">
        <opening.Guess/>
        <opening.Walk/>
        <opening.Release/>
        <opening.Receipts/>
        <traps.DeadEnd/>
        <traps.Circle/>
        <traps.Jump/>
        <Weighing/>
        <Workshop/>
      </article>
      <Stage/>
    </div>
    <Closing/>
    <Tooltips/>
  </main>
}
