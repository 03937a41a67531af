import widgets/tooltips { Tooltips }
import ./opening
import ./stage { Stage }

view Page() {
  <main>
    <article>
      <opening.Guess/>
      <opening.Release/>
    </article>
    <Stage/>
    <Tooltips/>
  </main>
}
