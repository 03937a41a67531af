// Sets how often the wanderers in one chapter jump.
import ../content/chapters { Chapter }
import ../rules/saltby
import ../rules/web { Percent }
import ../state/essay
import ../state/onstage
import ../state/workbench
import ./slider { Slider }

pub view JumpSlider(chapter: Chapter, most: Percent = 100) {
  live percent = jumps_in(chapter)

  <label class="slider">
    <span>"Chance of a random jump " <strong>"{@percent}%"</strong></span>
    <Slider
      aria-label="Chance of a random jump"
      min="0"
      max={most}
      value={@percent}
      on.input={set_jumps_in(chapter, value)}
      on.let_go={workbench.end_sweep(:jumps)}
    />
  </label>
}

fn jumps_in(chapter: Chapter) -> Percent {
  if chapter == :workshop { return workbench.web.jump_percent }
  if chapter == essay.chapter { onstage.run.web.jump_percent } else { saltby.usual_jump_percent }
}

fn set_jumps_in(chapter: Chapter, percent: Percent) {
  if chapter == :workshop {
    workbench.make(:slide_jumps(percent))
  } else {
    onstage.set_example_jumps(chapter, percent)
  }
}
