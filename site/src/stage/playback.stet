// What the crowd is doing, and the buttons that stop it or hurry it.
import icons { Icon }
import ../content/wording
import ../state/essay

pub view StatusLine() {
  <p
    class="outcome"
    class.settled={essay.run.status == :settled}
    class.oscillating={essay.run.status is :oscillating(_)}
    role="status"
  >
    <strong>{wording.headline(essay.run.status)}</strong>
    " "
    <span>{wording.explanation(essay.run.status)}</span>
  </p>
}

pub view Playback() {
  <div class="playback" role="group" aria-label="Playback">
    <Control
      label={if essay.is_playing { "Pause" } else { "Play" }}
      icon={if essay.is_playing { icons.pause } else { icons.play }}
      on.click={essay.play_or_pause()}
    />
    <Control label="One click" icon={icons.step_forward} on.click={essay.step()}/>
    if essay.chapter.has_crowd {
      <Control
        label="Skip ahead"
        icon={icons.fast_forward}
        disabled={essay.run.status == :settled}
        on.click={essay.skip_ahead()}
      />
      <Control
        label="Spread the crowd out again"
        icon={icons.rotate_ccw}
        on.click={essay.start_over()}
      />
      <span class="clicks">
        match essay.run.clicks {
          none => "Many clicks later"
          some(0) => "At the start"
          some(clicks) => "After {clicks.with_noun("click", "clicks")}"
        }
      </span>
    }
  </div>
}

view Control(label: Str, icon: icons.Drawing, ...button) {
  <button class="icon" aria-label={label} data-tip={label} ...><Icon name={icon}/></button>
}
