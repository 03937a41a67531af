// Where the dots on the map are headed. Each function here sends them off on a new trip.
import ../content/chapters { Chapter }
import ../rules/scores { Scores }
import ../rules/web { Site, Web }
import ./swarm { Swarm }

const first_stop = Site.cat
const trail_length = 5

pub var dots = Swarm(Random.below(1_000_000))

// How many times the dots have been sent somewhere.
pub var trips = 0

// The last few pages that the lone wanderer visited.
pub var trail: List<Site> = [first_stop]

// Seats nobody, the lone wanderer or a whole crowd, as the chapter needs.
internal fn reseat(chapter: Chapter, shares: Scores) {
  match chapter {
    :guess => @dots.dismiss()
    :walk => {
      @dots.leave_one_at(first_stop)
      @trail = [first_stop]
    }
    else => @dots.gather(shares)
  }

  @trips += 1
}

internal fn click(on: Web) {
  @dots.click(on)
  @trips += 1
}

internal fn click_alone(on: Web) {
  click(on)
  @trail.push(@dots.wanderers[0].to.site)
  if @trail.size > trail_length { @trail.remove(0) }
}

// Like the crowd, the dots leave a farm that's removed, and then click once.
internal fn follow_change(before: Web, after: Web) {
  @dots.carry_over(before, after)
  click(after)
}
