// The controls for the recipe.
import icons { Icon }
import ./dragon { Dragon }
import ./plane { Bounds, Vector }
import ./recipe { Preset, Recipe, max_folds }
import ./ribbon
import ./studio

fn shuffle() {
  // At least one bit is set, so the recipe always changes.
  count = studio.wanted.recipe.folds.size
  flips = 1 + Random.below((1 << count) - 1)
  studio.change_recipe(it => {
    for round in 0..count {
      if (flips >> round) & 1 == 1 { it.flip(round) }
    }
  })
}

pub view FoldPanel() {
  live folds = studio.wanted.recipe.folds
  live segments = Dragon(studio.wanted.recipe).segment_count()

  <div class="count">
    <button
      class="icon"
      aria-label="One fold fewer"
      disabled={@folds.size == 1}
      on.click={studio.change_recipe(it => it.shorten())}
    >
      <Icon name={icons.minus}/>
    </button>
    <p role="status">
      <strong>{@folds.size.with_noun("fold", "folds")}</strong>
      <span>"2" <sup>"{@folds.size}"</sup> " = " <b>{@segments.with_commas()}</b> " segments"</span>
    </p>
    <button
      class="icon"
      aria-label="One fold more"
      disabled={@folds.size == max_folds}
      on.click={studio.change_recipe(it => it.lengthen())}
    >
      <Icon name={icons.plus}/>
    </button>
  </div>
  <div>
    <div class="rounds" role="group" aria-label="Folds">
      for round in 0..@folds.size { <Round so_far={Recipe { folds: @folds[..round + 1] }}/> }
    </div>
    <p class="hint">
      "Press a fold to flip it. Each shows the dragon so far: the early folds shape its body, and the late ones its fringe."
    </p>
  </div>
  <div class="presets" role="group" aria-label="Recipes to try">
    for preset in Preset.all {
      <button on.click={studio.change_recipe(it => it.follow(preset))}>{preset.label}</button>
    }
    <button on.click={shuffle()}><Icon name={icons.dices}/>"Shuffle"</button>
  </div>
}

// The button for the last fold of `so_far`.
view Round(so_far: Recipe) {
  live number = so_far.folds.size
  live side = so_far.folds[@number - 1]

  <button
    class="plain round {@side.name}"
    aria-label="Fold {@number}: {@side.name}"
    on.click={
      round = @number - 1
      studio.change_recipe(it => it.flip(round))
    }
  >
    <Thumbnail points={leveled(Dragon(so_far))}/>
    <span><small>"{@number}"</small> <b>{@side.name}</b></span>
  </button>
}

view Thumbnail(points: [Vector]) {
  live bounds = Bounds.around(points)
  live width = max(3.0 / F64(points.size).pow(0.25), 0.4)

  <svg viewBox="{ribbon.pair(@bounds.low)} {ribbon.pair(@bounds.extent())}" aria-hidden="true">
    <polyline points={points.map(ribbon.pair).join(" ")} stroke-width={@width}/>
  </svg>
}

// Each fold swings a dragon by 45 degrees. With their ends level, a row of them can be compared.
fn leveled(dragon: Dragon) -> List<Vector> {
  points = dragon.points.map(Vector.of)
  end = points[points.size - 1]
  along = end / end.x.hypot(end.y)
  points.map(point => Vector {
    x: point.x * along.x + point.y * along.y,
    y: point.y * along.x - point.x * along.y,
  })
}
