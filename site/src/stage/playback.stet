// What the crowd is doing, and the buttons that stop it or hurry it.
import icons { Icon }
import ../content/wording
import ../state/essay
import ../state/onstage
import ../state/pacing

pub view StatusLine() {
  <p
    class="outcome"
    class.settled={onstage.run.status == :settled}
    class.oscillating={onstage.run.status is :oscillating(_)}
    role="status"
  >
    <strong>{wording.headline(onstage.run.status)}</strong>
    " "
    <span>{wording.explanation(onstage.run.status)}</span>
  </p>
}

pub view Playback() {
  <div class="playback" role="group" aria-label="Playback">
    <Control
      label={if pacing.is_playing { "Pause" } else { "Play" }}
      icon={if pacing.is_playing { icons.pause } else { icons.play }}
      on.click={pacing.play_or_pause()}
    />
    <Control label="One click" icon={icons.step_forward} on.click={pacing.step()}/>
    if essay.chapter.has_crowd {
      <Control
        label="Skip ahead"
        icon={icons.fast_forward}
        disabled={onstage.run.status == :settled}
        on.click={onstage.skip_ahead()}
      />
      <Control
        label="Spread the crowd out again"
        icon={icons.rotate_ccw}
        on.click={onstage.start_over()}
      />
      <span class="clicks">
        match onstage.run.clicks {
          none => "Many clicks later"
          some(0) => "At the start"
          some(clicks) => "After {clicks.with_noun("click", "clicks")}"
        }
      </span>
    }
  </div>
}

view Control(label: Str, icon: icons.Drawing, ...button) {
  <button class="icon" aria-label={label} data-tip={label} ...><Icon name={icon}/></button>
}
