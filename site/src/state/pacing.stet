// When the wanderers click.
import ./essay
import ./onstage
import ./wanderers

pub var is_playing = true

// The first clicks are slow enough to follow, and a crowd with far to go is then hurried along.
pub live pace = match onstage.run.clicks {
  _ if essay.chapter == :workshop and onstage.run.status == :settling => 650ms
  some(clicks) if onstage.run.status != :settled => Duration.from_ms(max(1500 - 110 * clicks, 650))
  else => 1500ms
}

task keep_clicking {
  run while @is_playing and essay.chapter != :guess
  restart on wanderers.trips

  await sleep(@pace)
  onstage.click()
}

pub fn play_or_pause() { @is_playing = not @is_playing }

pub fn step() {
  @is_playing = false
  onstage.click()
}
