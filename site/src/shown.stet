// The print as it stands, which the search and the fill may still be working on.
import ./artwork { Artwork }
import ./filling
import ./searching
import ./studio

pub live art = filling.art else Artwork(searching.arrangement.nest, studio.layout)
pub live is_busy = searching.is_running or filling.is_running

// This holds up the page, and is for the browser's own Print, which can't wait for a worker.
pub fn catch_up() {
  searching.finish_now()
  filling.finish_now()
}
