// Fills real paper round the nest that's been found.
import worker
import ./artwork { Artwork }
import ./field { Field, Measurements }
import ./nest { Nest }
import ./plan { Plan }
import ./searching
import ./sheet { Layout }
import ./studio

// These are none unless real paper is to be filled. The field is also none if no length suits.
pub live measurements = if studio.paper.has_fill and studio.layout.is_real {
  Measurements(searching.arrangement.nest, studio.layout)
} else {
  none
}

pub live field = @measurements?.field(studio.paper.segment)

// All that a fill depends on. One is only shown while that's still so.
data Order { plan: Plan, layout: Layout, chosen: Field }

fn Order.fill(self, nest: Nest) -> Artwork { Artwork.filled(nest, @layout, @chosen) }

live order = @field.map(chosen => {
  Order { plan: searching.arrangement.plan, layout: studio.layout, chosen }
})

var last_fill: (Order, Artwork)? = none

pub live is_running = @order is not none and @order != @last_fill.map(done => done.0)

// The print, if there's a field. Until that's full, the nest is alone in it.
pub live art = @field.map(chosen => {
  if not @is_running and @last_fill is some((_, full)) {
    full
  } else {
    Artwork.in_field(searching.arrangement.nest, studio.layout, chosen)
  }
})

task fill {
  run while @is_running and not searching.is_running
  restart on @order

  asked = @order else return
  nest = searching.arrangement.nest
  @last_fill = (asked, await worker.run(() => asked.fill(nest)) else asked.fill(nest))
}

pub fn finish_now() {
  if @is_running and @order is some(asked) {
    @last_fill = (asked, asked.fill(searching.arrangement.nest))
  }
}
