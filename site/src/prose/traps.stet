// The chapters in which following links goes wrong, and the jump that puts it right.
import ../window/scrolling { Passage }
import ./jump_slider { JumpSlider }

pub view DeadEnd() {
  <Passage chapter={:dead_end}>
    <p>
      "Saltby has been lucky so far: you can get from anywhere to anywhere. Now the harbor master "
      "replaces the Tide Table with a PDF, and its one link out is gone."
    </p>
    <p>
      "Readers still arrive, but they have nothing to click. Nobody vanishes, so the total is "
      "still 1000. They just " <b>"pile up"</b> ", while the rest of the town drains."
    </p>
    <div class="aside">
      <strong>"The shares settle, on nonsense."</strong>
      "The Tide Table ends up with every point. The Gazette ties with the Cat Blog, at zero."
    </div>
  </Passage>
}

pub view Circle() {
  <Passage chapter={:circle}>
    <p>
      "Give the Tide Table its link back. This time the Tavern and the Brass Band fall out with "
      "the town, and link " <b>"only to each other"</b> ". There’s always something to click, and "
      "still no way out."
    </p>
    <p>
      "It gets worse. The trapped readers form two unequal groups, which trade places on every "
      "click. The Tavern leads, then the Band, then the Tavern again."
    </p>
    <div class="aside">
      <strong>"This web has no final ranking."</strong>
      "The winner would depend on when you stopped looking, so we won’t name one."
    </div>
  </Passage>
}

pub view Jump() {
  <Passage chapter={:jump}>
    <p>
      "Here are both traps at once, and one cure: " <b>"boredom"</b> ". Now and then a reader "
      "ignores the links, and jumps to any page at random. At a dead end, she jumps at once."
    </p>
    <p>
      "Watch the blue dots get away. The circle still keeps more than its due, but it can’t keep "
      "everything, and the seesaw dies down. With any jumping at all, every web settles."
    </p>
    <div class="aside"><JumpSlider chapter={:jump}/></div>
    <p class="footnote">
      "At 0% the traps are back. At 100% links mean nothing, and every page ties. The classic "
      "choice is 15%, and the score that comes out is called PageRank."
    </p>
  </Passage>
}
