// A score, opened into the contributions that make it up.
import ../content/wording
import ../rules/scores { Score }
import ../state/onstage

pub view Receipt(score: Score) {
  <div class="receipt" role="group" aria-label="Where the {score.site.title}’s points come from">
    if score.contributions.is_empty() { <p>{wording.why_nothing_arrives(onstage.run.web)}</p> }
    <ul>
      for i, part in score.contributions key i {
        <li class.jumps={part.source == :jumps}>
          <span>
            {wording.source_name(part.source)} " "
            <small>{wording.source_detail(part.source, score.site, onstage.run.web)}</small>
          </span>
          <span class="part">"{part.points}"</span>
        </li>
      }
    </ul>
    <p class="sum">
      <span>"Arrivals in all"</span> <strong>
        "{score.contributions.sum(part => part.points)}"
      </strong>
    </p>
  </div>
}
