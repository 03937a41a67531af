// A line for each page's score over the latest clicks. They level off, or else they zigzag.
import ../rules/web { Site }
import ../state/essay
import ../state/onstage

const width = 400.0
const height = 100.0

// The chart has room for this many clicks at first, and then squeezes them up.
const first_span = 12

live top = onstage.run.history.flat_map(moment => moment.rows.map(row => row.points)).max() else 1

pub view Timeline() {
  <figure class="timeline">
    <figcaption>"Each page’s score, click by click, from 0 to {@top}"</figcaption>
    <svg viewBox="0 0 {width} {height}" preserveAspectRatio="none" aria-hidden="true">
      for site in onstage.run.web.sites() {
        <path class="course-{site.name}" class.marked={essay.open_score == site} d={course(site)}/>
      }
    </svg>
  </figure>
}

fn course(site: Site) -> Text {
  history = onstage.run.history
  spacing = width / F64(max(history.size - 1, first_span))
  corners = List.filled_by(history.size, i => {
    y = height * (1.0 - F64(history[i].of(site).points) / F64(@top))
    "{(F64(i) * spacing).to_fixed(0)},{y.to_fixed(1)}"
  })

  // The last stroke has no length, and draws a dot when there's only one corner.
  "M {corners.join(" ")} h 0"
}
