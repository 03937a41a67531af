import ./essay
import ./stage { Stage }

view Page() {
  <main>
    <article>
      <h1>"Importance flows through links"</h1>
      <p>"Twelve pages make up the web of Saltby. Which matters most?"</p>
      if essay.guess is some(site) { <p class="guess">"Your guess is the {site.title}."</p> }
    </article>
    <Stage/>
  </main>
}
