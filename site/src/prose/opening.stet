// The first chapters, in which links are all that there is.
import ../content/wording
import ../rules/experiment { Experiment }
import ../rules/saltby
import ../state/guessing
import ../state/wanderers
import ../window/scrolling { Passage }

live answer = Experiment(saltby.plain).skipped_ahead()
live scores = @answer.scores()

pub view Guess() {
  <Passage chapter={:guess}>
    <p class="kicker">"An essay you can rewire"</p>
    <h1>"Importance " <em>"flows"</em> " through links"</h1>
    <p class="lede">
      "Release wandering readers onto a tiny web, and see why one good link can outweigh a dozen poor ones."
    </p>
    <p>
      "The harbor town of Saltby has twelve web pages. You are its search engine, and you may not "
      "read a word of them. All you know is who links to whom."
    </p>
    <div class="aside guess" role="status">
      <strong>"Which page matters most?"</strong>
      match (guessing.guess, guessing.is_answer_out) {
        (none, false) => "Pick one on the map or in the list."
        (none, true) => "You have seen the answer, so guessing is closed."
        (some(site), false) => "Your guess is the {site.title}. Scroll on to put it to the test."
        (some(site), true) => "Your guess was the {site.title}. The answer is out, so it stands."
      }
    </div>
  </Passage>
}

pub view Walk() {
  <Passage chapter={:walk}>
    <p>
      "You could count links as if they were votes. The Coupon Hut would win, with five. But links "
      "cost nothing, and a link that nobody sees is worth nothing."
    </p>
    <p>
      "So imagine a reader with endless time and no taste. She opens a page, picks one of its links "
      <b>"at random"</b> ", and clicks. Then she does it again, forever."
    </p>
    <div class="aside trail">
      <strong>"Her latest stops"</strong>
      <span>{wanderers.trail.map(site => site.title).join(" → ")}</span>
    </div>
    <p>
      "She has no favorites, yet she keeps turning up in the same places. Call a page "
      <b>"important"</b>
      " if she is often on it."
    </p>
  </Passage>
}

pub view Release() {
  <Passage chapter={:crowd}>
    <p>
      "One wanderer is an anecdote. Here are a thousand, spread evenly over the town, all clicking at once."
    </p>
    <p>
      "A page’s " <b>"score"</b> " is how many of the thousand you should expect to find there. "
      "At first the crowd sloshes about. Then each page begins to gain readers exactly as fast as "
      "it loses them."
    </p>
    <div class="aside answer" role="status">
      if guessing.is_answer_out {
        <strong>"The Gazette wins, with {@scores.of(:gazette).points} points."</strong>
        {wording.verdict_on_guess(guessing.guess, @answer)}
      } else {
        <strong>"Who will win?"</strong>
        "Wait for the shares to settle, or use the buttons under the map to skip ahead."
      }
    </div>
    <p class="footnote">
      "Every dot rolls its own dice, so the real head count wobbles. That’s the tick on each "
      "bar. The scores leave luck out, and always total exactly 1000."
    </p>
  </Passage>
}

pub view Receipts() {
  <Passage chapter={:receipts}>
    <p>
      "Every reader came from somewhere, so every score has a receipt. The Coupon Hut has five "
      "links, but they come from back streets. Together they bring it "
      <b>"{@scores.of(:coupons).points} points"</b> "."
    </p>
    <p>
      "The Lighthouse has just one. But it comes from the Gazette, which is crowded and has only "
      "two ways out. That link is worth " <b>"{@scores.of(:lighthouse).points} points"</b> "."
    </p>
    <div class="aside">
      <strong>"A page splits its score evenly among its links."</strong>
      "So a good link is one from an important page that links to little else."
    </div>
    <p class="footnote">
      "Pick any page to open its score. Points are rounded so that they add up, which can leave "
      "equal shares a point apart. An = marks a true tie."
    </p>
  </Passage>
}
