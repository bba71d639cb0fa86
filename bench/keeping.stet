// Measures what keeping the latest pick costs, on simulated people. README.md quotes it.

import closest { Options, PanelSize }
import ../tests/simulated { next_items }
import ./trials { Taste, Trial, mean, measure_favorites }

const searches = 500
const most_panels = 200

fn start(seed: Int, size: Size, options: Options) -> Trial {
  Trial(seed, size, 6, [Taste {}], Taste {}, options: options)
}

// Each search stops when the item is shown. Until then each panel is rejected, but for a kept pick.
fn measure_sightings(options: Options) -> Text {
  var found = 0, panels = 0
  for seed in 0..searches {
    var trial = start(seed, 500, options)
    for round in 1..=most_panels {
      panel = next_items(trial.search)
      if panel.has(trial.wanted) {
        found += 1
        panels += round
        break
      }

      trial.pick(panel)
      some(:picked(_, picked)) = trial.search.answers.last() else panic("it has just picked")
      trial.search.reject(panel.filter(item => item != picked or not options.keeps_latest_pick))
    }
  }

  "shown in {found}, after {mean(panels, found)} panels"
}

// Times the ten panels that follow the first pick.
fn measure_time(size: Size, options: Options) -> Text {
  var trial = start(0, size, options), total = 0s
  trial.pick(next_items(trial.search))
  for _ in 0..10 {
    before = Clock.monotonic()
    panel = next_items(trial.search)
    total += Clock.monotonic() - before
    trial.pick(panel)
  }

  "{(total / 10).ms()} ms a panel among {size}"
}

fn main() -> u8 {
  [some(shown)] = Env.args().map(arg => arg.to_int()) else {
    Log.line("usage: keeping PANEL_SIZE")
    return 2
  }

  for keeps_latest_pick in [false, true] {
    options = Options { panel_size: PanelSize(shown), keeps_latest_pick }
    Console.print(if keeps_latest_pick { "With the option on:" } else { "With it off:" })
    for size in [1000, 1_000_000] { Console.print("  {measure_time(size, options)}") }
    favorites = measure_favorites(searches, most_panels, seed => start(seed, 500, options))
    Console.print("  {favorites}")
    Console.print("  {measure_sightings(options)}")
  }

  0
}
