// The workshop's controls for building a link farm, and for trusting pages to beat it.
import icons { Icon }
import ../content/portraits
import ../content/wording
import ../rules/web { Farm, largest_farm, town }
import ../state/workbench
import ./slider { Slider }

live farm = workbench.web.farm

pub view Farming() {
  <h3>"Build a link farm"</h3>
  <p>
    "The Coupon Hut’s farm lost because it let its readers go. A better spammer closes the circle. "
    "If the owner " <b>"links back"</b> " to every page of its farm, then every jumper that the "
    "farm catches goes round and round, and is counted on each lap. Try it for the Cat Blog."
  </p>
  <div class="aside settings">
    <label class="owner">
      "Farm’s owner"
      <select
        value={@farm.owner}
        on.change={workbench.make(:set_farm(Farm { ..@farm, owner: value }))}
      >
        for site in town { <option value={site.name}>{site.title}</option> }
      </select>
    </label>
    <SizeSlider/>
    <label>
      <input
        type="checkbox"
        role="switch"
        checked={@farm.has_links_back}
        on.change={workbench.make(:set_farm(Farm { ..@farm, has_links_back: checked }))}
      />
      "The owner links back"
    </label>
    <p class="effect worth" role="status">
      if workbench.web.has_farm() {
        {wording.farm_worth(workbench.run)}
      } else {
        "There’s no farm. Give it some pages."
      }
    </p>
  </div>
}

view SizeSlider() {
  <label class="slider">
    <span>"Pages in the farm " <strong>"{@farm.size}"</strong></span>
    <Slider
      aria-label="Pages in the farm"
      min="0"
      max={largest_farm}
      value={@farm.size}
      on.input={workbench.make(:slide_size(value))}
      on.let_go={workbench.end_sweep(:size)}
    />
  </label>
}

pub view Trusting() {
  <h3>"Then beat it"</h3>
  <p>
    "Farms feed on jumps, so search engines starve them. They pick a few pages to " <b>"trust"</b>
    ", and send every jump there. Everyone else has to earn their readers by links, and a farm "
    "that nothing links to gets nobody at all."
  </p>
  <p>
    "Links back still hold on to the readers that the owner earns, so trust can’t starve that "
    "kind of farm outright. And choose with care. Trust the owner, and you feed its farm yourself."
  </p>
  <div class="aside settings">
    <fieldset>
      <legend><Icon name={portraits.trust_mark}/> "Trusted pages"</legend>
      <div class="pages">
        for site in town {
          <label>
            <input
              type="checkbox"
              aria-label="Trust the {site.title}"
              checked={workbench.web.trusts(site)}
              on.change={workbench.make(:toggle_trust(site))}
            />
            {site.title}
          </label>
        }
      </div>
    </fieldset>
    <p class="effect landing" role="status">{wording.effect_of_trust(workbench.web)}</p>
  </div>
}
