// The words and the controls that lie over the picture.
import icons { Icon }
import widgets/dialog
import ./news { News }
import ./requests
import ./settings
import ./skies
import ./sky_list { SkyList }
import ./snapshot
import ./viewfinder
import ./world { Temper }

const most_seeds = 1_000_000

// The figures on the page change this often, in milliseconds, so that they can be read.
const report_gap = 250.0

var chosen = settings.recall()

// How many times a tree has been asked for. It may be the same one again.
pub var openings = 0

// The news of the last frame, and the news that's on show, which may be a little older.
var newest: News? = none
var shown: News? = none

// When the news on show is next brought up to date, in milliseconds.
var due = 0.0

pub live seed = @chosen.seed

pub live temper = Temper {
  stubbornness: F32(@chosen.stubbornness) / 100,
  spring: F32(@chosen.spring) / 100,
}

task remember {
  restart on @chosen

  settings.remember(@chosen)
}

// Until a tree's first frame, the canvas still has the last one's plumes.
pub live is_opening = @shown is none

pub fn report(news: News, now: F64) {
  @newest = news
  if now >= @due { (@shown, @due) = (news, now + report_gap) }
}

pub fn show_next_report() { @due = 0.0 }

pub fn open_tree(wanted: u32) {
  @chosen.seed = wanted
  @openings += 1
  (@newest, @shown, @due) = (none, none, 0.0)
  requests.start_afresh()
}

// The figures catch up at once, so that they don't change in the pause.
fn toggle_pause() {
  requests.toggle_pause()
  @shown = @newest
}

pub view Heading() {
  <header>
    <h1>"Every Goat Wants the Top"</h1>
    if @shown is some(news) { <p class="remark">{news.remark.words}</p> }
    <p class="wait">"Opening this seed's sky…"</p>
    <small class="for-pointer">"Scroll or pinch to zoom. Shift-drag to pan."</small>
    <small class="for-keys">
      "← → ripen a side, and Enter the middle. + − zoom. Shift-arrows pan."
    </small>
    <div class="troubles" role="status">
      for trouble in skies.troubles { <p>{trouble}</p> }
      if snapshot.has_failed { <p>"The browser couldn't make the picture."</p> }
    </div>
  </header>
  if @shown is some(news) {
    <dl class="tally">
      <Figure label="in the tree" count={news.census.in_tree}/>
      <Figure label="on the ground" count={news.census.on_ground}/>
      <Figure label="in the air" count={news.census.in_air}/>
      <Figure label={if news.plumes == 1 { "plume" } else { "plumes" }} count={news.plumes}/>
    </dl>
  }
}

view Figure(label: Str, count: Int) {
  <div><dt>{label}</dt><dd>{count.with_commas()}</dd></div>
}

pub view Controls() {
  var is_listing = false

  <footer>
    <label>
      "Stubbornness" <input type="range" min="0" max="100" value={edit @chosen.stubbornness}/>
    </label>
    <label>
      "Spring of the wood" <input type="range" min="0" max="100" value={edit @chosen.spring}/>
    </label>
    <label class="seed">
      "Seed"
      <input inputmode="numeric" value={@seed} on.change={if value != @seed { open_tree(value) }}/>
    </label>
    <button on.click={open_tree(u32(Random.below(most_seeds)))}>
      <Icon name={icons.sprout}/><span>"New tree"</span>
    </button>
    <button on.click={@is_listing = true}><Icon name={icons.images}/><span>"Skies"</span></button>
    <button
      class="camera"
      on.click={viewfinder.look_at(if viewfinder.subject == :scene { :top_goat } else { :scene })}
    >
      if viewfinder.subject == :scene {
        <Icon name={icons.crown}/>
        <span>"Meet the top goat"</span>
      } else {
        <Icon name={icons.tree_deciduous}/>
        <span>"Stand back"</span>
      }
    </button>
    <button class="back" disabled={not requests.can_go_back} on.click={requests.add(:back)}>
      <Icon name={icons.step_back}/><span>"Back"</span>
    </button>
    <button class="pause" on.click={toggle_pause()}>
      if requests.is_paused {
        <Icon name={icons.play}/>
        <span>"Go on"</span>
      } else {
        <Icon name={icons.pause}/>
        <span>"Pause"</span>
      }
    </button>
    <button on.click={requests.add(:save)}>
      <Icon name={icons.image_down}/><span>"Save picture"</span>
    </button>
  </footer>
  if @is_listing { <SkyList on.close={@is_listing = false}/> }
  <dialog.ConfirmDialog/>
}
