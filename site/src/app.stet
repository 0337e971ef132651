import site
import extra/zoomable { Zoomable }
import ./picture
import ./studio

const config = site.Config { base: "./" }

view Page() {
  <main class="studio">
    <header>
      <h1>"The Folded Strip Dragon"</h1>
      <p>
        "Fold a strip of paper in half, again and again. Open each crease to a right angle, and out comes a dragon."
      </p>
    </header>
    <section class="stage" aria-label="The print">
      <div class="paper" style.background-color={studio.look.theme.paper}>
        <Zoomable label="The print" fills={true} most={16.0}><picture.Print/></Zoomable>
      </div>
    </section>
  </main>
}
