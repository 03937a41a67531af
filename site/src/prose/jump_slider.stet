// Sets how often the wanderers in one chapter jump.
import ../content/chapters { Chapter }
import ../rules/web { Percent }
import ../state/essay
import ./slider { Slider }

pub view JumpSlider(chapter: Chapter, most: Percent = 100) {
  live percent = essay.jump_percent_in(chapter)

  <label class="slider">
    <span>"Chance of a random jump " <strong>"{@percent}%"</strong></span>
    <Slider
      aria-label="Chance of a random jump"
      min="0"
      max={most}
      value={@percent}
      on.input={essay.set_jump_percent(chapter, value)}
      on.let_go={essay.end_sweep(:jumps)}
    />
  </label>
}
