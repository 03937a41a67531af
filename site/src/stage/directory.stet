// The twelve pages, as they're listed before any has a score.
import icons { Icon }
import ../content/portraits
import ../rules/web { town }
import ../state/essay
import ../state/guessing
import ../state/onstage

pub view Directory() {
  <h2>"The twelve pages" <span>"Links in"</span></h2>
  <ul class="directory">
    for site in town {
      <li>
        <button class="plain" aria-pressed={guessing.guess == site} on.click={essay.choose(site)}>
          <Icon name={portraits.icon(site)}/>
          <span><strong>{site.title}</strong><small>{portraits.blurb(site)}</small></span>
          <span class="links-in">"{onstage.run.web.sources(site).size}"</span>
        </button>
      </li>
    }
  </ul>
}
