// The part of the page that shows the print.
import extra/zoomable { Zoomable }
import ./picture
import ./studio

pub view Stage() {
  <section class="stage" aria-label="The print">
    <div
      class="paper"
      style.background-color={studio.look.theme.paper}
      style.color={studio.look.theme.lettering}
    >
      <Zoomable label="The print" fills={true} most={16.0}><picture.Print/></Zoomable>
      if studio.is_searching { <p class="searching">"Finding companions…"</p> }
    </div>
  </section>
}
