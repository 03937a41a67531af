// In a window that's too small to share, the essay and the stage take turns.
import ../state/essay { Pane }
import ./layout

// Whether the stage lies over the essay.
pub var is_stage_up = false

pub fn raise_stage() { @is_stage_up = layout.current() == :turns }

pub fn lower_stage() { @is_stage_up = false }

task lower_once_there_is_room {
  run while @is_stage_up

  while layout.current() == :turns { await Window.wait_for(["resize"]) }

  lower_stage()
}

pub view Turns() {
  <div class="turns dark">
    <div class="segmented" role="group" aria-label="Show">
      <button class="small" aria-pressed={not @is_stage_up} on.click={lower_stage()}>
        "Essay"
      </button>
      for pane in Pane.all {
        <button
          class="small"
          aria-pressed={@is_stage_up and essay.pane == pane}
          on.click={
            essay.turn_to(pane)
            raise_stage()
          }
        >
          {pane.title}
        </button>
      }
    </div>
  </div>
}
