// The chapter that weighs one good link against a dozen poor ones.
import ../content/chapters { Chapter }
import ../state/essay
import ../state/onstage
import ../window/scrolling { Passage }
import ./jump_slider { JumpSlider }

// The most that either side can weigh, which the farm does when half of all clicks are jumps.
const heaviest = 125.0

live usual = Chapter.farm.opening()
live weighed = if essay.chapter == :farm { onstage.run } else { @usual }
live settled = @weighed.final_scores() else panic("The farm's web has no closed circle.")
live one_link = @settled.of(:lighthouse).from(:link(:gazette))
live dozen_links = @settled.of(:coupons).from(:link(:farm))

pub view Weighing() {
  <Passage chapter={:farm}>
    <p>
      "With the town mended, the Coupon Hut has an idea. It builds " <b>"twelve empty pages"</b>
      " that all link to it. That does help. But nothing links to them, so all they "
      "can pass on is the odd reader who lands there by accident."
    </p>
    <div class="aside scales">
      <Pan label="12 links from the farm" points={@dozen_links}/>
      <Pan label="1 link, Gazette to Lighthouse" points={@one_link}/>
      <strong class="winner">
        if @one_link > @dozen_links {
          "Once settled, the one link wins."
        } else if @one_link < @dozen_links {
          "Once settled, the dozen win."
        } else {
          "Once settled, it’s a draw."
        }
      </strong>
    </div>
    <p>
      "Farms feed on jumps. Turn them up, and the scales tip. That’s one reason to keep jumps occasional."
    </p>
    <div class="aside"><JumpSlider chapter={:farm} most={50}/></div>
  </Passage>
}

view Pan(label: Str, points: Int) {
  <div class="pan">
    <span>{label}</span>
    <b>"{points}"</b>
    <span class="weight" style.width="{100.0 * F64(points) / heaviest}%"></span>
  </div>
}
