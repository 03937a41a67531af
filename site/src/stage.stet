// The half of the window that stays put while the essay scrolls.
import ./directory { Directory }
import ./map { WebMap }

pub view Stage() {
  <section class="stage dark" aria-label="The web of Saltby">
    <div class="scene"><WebMap/></div>
    <div class="panel"><Directory/></div>
  </section>
}
