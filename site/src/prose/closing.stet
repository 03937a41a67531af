// What to remember, and all the experiments side by side.
import fields
import extra/data_table { column }
import ../content/wording
import ../rules/experiment { Experiment }
import ../rules/saltby
import ../rules/scores { Scores }
import ../rules/web { Site }
import ../state/workbench

// A web whose shares oscillate has no final score, and only the reader's can have a farm.
pub data Outcome {
  title: Text,
  links_in: Int,
  plain: Int?,
  dead_end: Int?,
  circle: Int?,
  rescued: Int?,
  own: Int?,
}

pub Outcome is fields.Fields

live plain = Experiment(saltby.plain).final_scores()
live dead_end = Experiment(saltby.with_dead_end).final_scores()
live circle = Experiment(saltby.with_circle).final_scores()
live rescued = Experiment(saltby.rescued).final_scores()
live own = workbench.run.final_scores()

live outcomes = workbench.web.sites().map(site => Outcome {
  title: site.title,
  links_in: saltby.plain.sources(site).size,
  plain: points_of(site, @plain),
  dead_end: points_of(site, @dead_end),
  circle: points_of(site, @circle),
  rescued: points_of(site, @rescued),
  own: points_of(site, @own),
})

fn points_of(site: Site, shares: Scores?) -> Int? {
  (try shares).rows.first_where(row => row.site == site)?.points
}

fn Outcome.is_farm(self) -> Bool { @title == Site.farm.title }

pub view Closing() {
  <article class="closing">
    <p class="kicker">"What to take with you"</p>
    <h2>"A link is worth the readers it carries"</h2>
    <div class="lessons">
      <p>
        <b>"Ask who is linking."</b>
        " A page passes on what it has, split among its links. A heap of links from nowhere "
        "can weigh less than one from somewhere."
      </p>
      <p>
        <b>"Links alone aren’t enough."</b>
        " Dead ends and closed circles swallow the crowd, and a circle may never settle at all."
      </p>
      <p>
        <b>"A little boredom mends it."</b>
        " Random jumps give every web one steady answer. Too many, and owning pages beats earning links."
      </p>
    </div>
    <Comparison/>
    <p class="footnote own-settings">{wording.settings_of(workbench.web)}</p>
    <p class="footnote">
      "These are the final points in each version of Saltby. Sort by links in, and see how poorly "
      "they predict the rest. A real search engine does this for billions of pages, and treats it as "
      "one signal among many."
    </p>
  </article>
}

view Comparison() {
  live columns = [
    column("title", "Page"),
    column("links_in", "Links in", numeric: true),
    column("plain", "Original web", numeric: true),
    column("dead_end", "Dead end", numeric: true),
    column("circle", "Closed circle", sortable: false, numeric: true),
    column("rescued", "Both, with jumps", numeric: true),
    column("own", "Your web", numeric: true),
  ]
  live table =
    data_table.table(@outcomes, outcome => outcome.title, @columns, default_sort: "-plain")

  <data_table.Table
    table={@table}
    label="Final points in each experiment"
    cards={false}
    class="pin-first comparison"
  >
    // The farm has no rank, so it stays last however the pages are sorted.
    view body() {
      for index, row in @table.page.sorted_by(row => row.record.is_farm()) key row.id {
        <data_table.TableRow table={@table} index={index} row={row}>
          view cell(outcome, field) {
            text = @table.cell_text(outcome, field)
            match field {
              "title" => "{text}"
              _ if outcome.is_farm() and field != "own" => <span class="muted">"no farm"</span>
              "links_in" => "{text}"
              else => <Tally points={text.to_int()}/>
            }
          }
        </data_table.TableRow>
      }
    }
  </data_table.Table>
}

// A score, with a disc whose area is in proportion to it.
view Tally(points: Int?) {
  if points is some(score) {
    <span class="tally">
      "{score}" <span class="blot" style.width="{F64(score).sqrt()}px"></span>
    </span>
  } else {
    <span class="muted">"withheld"</span>
  }
}
