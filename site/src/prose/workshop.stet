// The chapter in which the reader rewires the web.
import icons { Icon }
import ../rules/challenges { Challenge }
import ../rules/saltby
import ../rules/web { Link, Site, town }
import ../state/workbench
import ../window/scrolling { Passage }
import ./farm_and_trust { Farming, Trusting }
import ./jump_slider { JumpSlider }

pub view Workshop() {
  <Passage chapter={:workshop}>
    <p>
      <b>"Drag"</b>
      " from one page to another to add a link. "
      <b>"Click"</b>
      " an arrow to cut it."
    </p>
    <div class="aside tools">
      <LinkPicker/>
      <p class="notice" role="status">{workbench.notice}</p>
      <JumpSlider chapter={:workshop}/>
      <div class="row">
        <button class="small" disabled={not workbench.can_undo} on.click={workbench.make(:undo)}>
          <Icon name={icons.undo_2}/> "Undo"
        </button>
        <button
          class="small"
          disabled={saltby.is_untouched(workbench.web)}
          on.click={workbench.make(:restore)}
        >
          "Restore Saltby"
        </button>
      </div>
    </div>
    <Farming/>
    <Trusting/>
    <Challenges/>
  </Passage>
}

view Challenges() {
  <p class="kicker">"Challenges: {workbench.solved.size} of {Challenge.all.size} solved"</p>
  <ul class="challenges" aria-label="Challenges">
    for challenge in Challenge.all {
      is_solved = workbench.solved.has(challenge)
      <li class.solved={is_solved}>
        <Icon name={if is_solved { icons.circle_check_big } else { icons.circle_dashed }}/>
        if is_solved { <span class="sr-only">"Solved: "</span> }
        <span>{challenge.goal}</span>
      </li>
    }
  </ul>
}

// Does what dragging and clicking on the map do, for a keyboard or a small screen.
view LinkPicker() {
  var from = Site.bakery
  var to = Site.cat

  <form
    class="picker"
    on.submit={if @from != @to { workbench.make(:toggle_link(Link { from: @from, to: @to })) }}
  >
    <PageSelect label="Link from" chosen={edit @from}/>
    <Icon name={icons.arrow_right}/>
    <PageSelect label="Link to" chosen={edit @to}/>
    <button class="primary" disabled={@from == @to}>
      if @from == @to {
        "Pick two different pages"
      } else if workbench.web.has_link(@from, @to) {
        "Cut this link"
      } else {
        "Add this link"
      }
    </button>
  </form>
}

view PageSelect(label: Str, edit chosen: Site) {
  <select aria-label={label} value={edit @chosen}>
    for site in town { <option value={site.name}>{site.title}</option> }
  </select>
}
