import widgets/tooltips { Tooltips }
import ./opening
import ./stage { Stage }

view Page() {
  <main>
    <article>
      <opening.Guess/>
      <opening.Walk/>
      <opening.Release/>
      <opening.Receipts/>
    </article>
    <Stage/>
    <Tooltips/>
  </main>
}
