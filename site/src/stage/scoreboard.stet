// Every page's share of the thousand points.
import icons { Icon }
import ../content/portraits
import ../content/wording
import ../rules/marks { Mark }
import ../rules/scores { Score }
import ../state/essay
import ../state/onstage
import ../state/wanderers
import ../state/workbench
import ../window/turns
import ./receipt { Receipt }

pub view Scoreboard() {
  // The bars share a scale, which only stretches if one of them wouldn't fit.
  live scale = max(onstage.scores.rows.map(row => row.points).max() else 0, 300)

  task reveal_open_score {
    run while essay.pane == :list
    restart on essay.open_score, turns.is_stage_up

    await next_draw()
    if essay.open_score is some(site) { Window.scroll_into_view("row-{site.name}") }
  }

  <h2>
    <span class="board-title">
      match onstage.run.status {
        :settling => "Shares so far"
        :settled => "Final ranking"
        :oscillating(_) => "Ranking withheld"
      }
    </span>
    <span>"Points"</span>
  </h2>
  if workbench.row_marks is not none {
    <p class="remark since">"Marks are since the last change."</p>
  } else if workbench.compared_with is not none {
    <p class="remark since">"No marks: before the last change, the shares kept oscillating."</p>
  }
  <ul class="scores" class.ranked={onstage.run.status == :settled}>
    for score in onstage.scores.rows key score.site.name { <Row score={score} scale={@scale}/> }
  </ul>
  if workbench.row_marks?.farm_loss is some(loss) {
    <p class="remark farm-loss">
      "The Link Farm was removed, and lost {loss.with_noun("point", "points")}."
    </p>
  }
  <p class="total">"Total " <strong>"{onstage.scores.rows.sum(row => row.points)}"</strong></p>
}

fn percent(points: Int, scale: Int) -> F64 { 100.0 * F64(min(points, scale)) / F64(scale) }

view Row(score: Score, scale: Int) {
  live is_open = essay.open_score == score.site

  <li id="row-{score.site.name}" class="score score-{score.site.name}" class.open={@is_open}>
    <button
      class="plain summary"
      class.with-marks={workbench.row_marks is not none}
      aria-expanded={@is_open}
      on.click={essay.choose(score.site)}
    >
      <span class="place">
        if onstage.run.rank(score.site) is some(rank) {
          <span class="rank">
            if onstage.run.is_tied(score.site) { "={rank}" } else { "{rank}" }
          </span>
        }
      </span>
      <span class="title">
        <span class="name">{score.site.title}</span>
        if onstage.run.web.trusts(score.site) {
          <Icon name={portraits.trust_mark}/> <span class="sr-only">"trusted"</span>
        }
      </span>
      <strong class="points">"{score.points}"</strong>
      if workbench.row_marks is some(all) { <RowMarks mark={all.of(score.site)}/> }
      <Icon name={if @is_open { icons.chevron_down } else { icons.chevron_right }}/>
      <span class="track">
        <span class="bar" style.width="{percent(score.points, scale)}%"></span>
        <span
          class="tick"
          style.left="{percent(wanderers.dots.count_at(score.site), scale)}%"
        ></span>
      </span>
    </button>
    if @is_open { <Receipt score={score}/> }
  </li>
}

// A screen reader gets words in place of the signs.
view RowMarks(mark: Mark) {
  <span class="marks">
    <span class="signs" aria-hidden="true">
      <span class="gain" class.down={mark.points < 0}>{wording.gain_sign(mark.points)}</span>
      <span class="move" class.down={mark.places < 0}>{wording.move_sign(mark.places)}</span>
    </span>
    <span class="sr-only">{wording.spoken(mark)}</span>
  </span>
}
