// The part of the window that stays put while the essay scrolls.
import ./directory { Directory }
import ./essay
import ./map { WebMap }
import ./playback { Playback, StatusLine }
import ./scoreboard { Scoreboard }
import ./scrolling { Contents }
import ./timeline { Timeline }

pub view Stage() {
  <section class="stage dark" aria-label="The web of Saltby">
    <div class="caption">
      if essay.chapter.has_crowd {
        <StatusLine/>
      } else {
        <p>
          <strong>"The whole web of Saltby"</strong>
          " Each arrow is a link from one page to another."
        </p>
      }
    </div>
    <div class="scene"><WebMap/></div>
    <div class="history">
      if essay.chapter.has_crowd { <Timeline/> }
    </div>
    <div class="controls">
      if essay.chapter != :guess { <Playback/> }
    </div>
    <div class="panel">
      if essay.chapter.has_crowd { <Scoreboard/> } else { <Directory/> }
    </div>
    <div class="contents"><Contents/></div>
  </section>
}
