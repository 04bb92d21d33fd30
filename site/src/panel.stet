// The words and the controls that lie over the picture.
import icons { Icon }
import ./hand
import ./news { News }
import ./skies
import ./world { Temper }

const most_seeds = 1_000_000

pub var seed: u32 = 1
var stubbornness = 50
var spring = 50
var latest: News? = none

pub live temper = Temper { stubbornness: F32(@stubbornness) / 100, spring: F32(@spring) / 100 }

pub fn report(fresh: News) { @latest = fresh }

pub view Heading() {
  <header>
    <h1>"Every Goat Wants the Top"</h1>
    if @latest is some(latest) { <p class="remark">{latest.remark.words}</p> }
    <small class="for-pointer">"Scroll or pinch to zoom. Shift-drag to pan."</small>
    <small class="for-keys">
      "← → ripen a side, and Enter the middle. + − zoom. Shift-arrows pan."
    </small>
    <div class="troubles" role="status">
      for trouble in skies.troubles { <p>{trouble}</p> }
    </div>
  </header>
  if @latest is some(latest) {
    <dl class="tally">
      <Figure label="in the tree" count={latest.census.in_tree}/>
      <Figure label="on the ground" count={latest.census.on_ground}/>
      <Figure label="in the air" count={latest.census.in_air}/>
      <Figure label={if latest.plumes == 1 { "plume" } else { "plumes" }} count={latest.plumes}/>
    </dl>
  }
}

view Figure(label: Str, count: Int) {
  <div><dt>{label}</dt><dd>{count.with_commas()}</dd></div>
}

pub view Controls() {
  <footer>
    <label>"Stubbornness" <input type="range" min="0" max="100" value={edit @stubbornness}/></label>
    <label>"Spring of the wood" <input type="range" min="0" max="100" value={edit @spring}/></label>
    <label class="seed">
      "Seed" <input inputmode="numeric" value={@seed} on.change={@seed = value}/>
    </label>
    <button on.click={@seed = u32(Random.below(most_seeds))}>
      <Icon name={icons.sprout}/>"New tree"
    </button>
    <button
      class="camera"
      on.click={hand.look_at(if hand.subject == :scene { :top_goat } else { :scene })}
    >
      if hand.subject == :scene {
        <Icon name={icons.crown}/>
        "Meet the top goat"
      } else {
        <Icon name={icons.tree_deciduous}/>
        "Stand back"
      }
    </button>
  </footer>
}
