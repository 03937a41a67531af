// The part of the window that stays put while the essay scrolls.
import widgets/tabs
import ../map/map { WebMap }
import ../state/essay { Pane }
import ../window/scrolling { BackToEssay, Contents }
import ../window/turns
import ./directory { Directory }
import ./playback { Playback, StatusLine }
import ./scoreboard { Scoreboard }
import ./timeline { Timeline }

pub view Stage() {
  <section
    class="stage dark showing-{essay.pane.name}"
    class.up={turns.is_stage_up}
    aria-label="The web of Saltby"
  >
    <BackToEssay/>
    <div class="caption">
      if essay.chapter.has_crowd { <StatusLine/> } else { <Legend/> }
    </div>
    <tabs.Tabs
      id="pane"
      class="switcher"
      aria-label="Show"
      items={Pane.all}
      selected={essay.pane}
      on.select={essay.turn_to(value)}
    >
      view label(pane) { {pane.title} }
    </tabs.Tabs>
    <tabs.Panel id="pane" class="both-panes">
      <div class="scene"><WebMap/></div>
      <div class="history">
        if essay.chapter.has_crowd { <Timeline/> }
      </div>
      <div class="panel">
        if essay.chapter.has_crowd { <Scoreboard/> } else { <Directory/> }
      </div>
    </tabs.Panel>
    <div class="controls">
      if essay.chapter != :guess { <Playback/> }
    </div>
    <div class="contents"><Contents/></div>
  </section>
}

view Legend() {
  <p>
    <strong>"The whole web of Saltby"</strong>
    " Each arrow is a link from one page to another."
    if essay.chapter == :walk { " The glowing dot is our reader." }
  </p>
}
