import icons { Icon }
import site
import widgets/toasts
import widgets/tooltips
import ./fold_panel { FoldPanel }
import ./stage { Stage }
import ./studio

const config = site.Config { base: "./" }

view Page() {
  <main class="studio">
    <header>
      <h1>"The Folded Strip Dragon"</h1>
      <p>
        "Fold a strip of paper in half, again and again. Open each crease to a right angle, and out comes a dragon."
      </p>
    </header>
    <Stage/>
    <Controls/>
    <toasts.ToastList/>
    <tooltips.Tooltips/>
  </main>
}

view Controls() {
  <section class="controls" aria-label="Controls">
    <div class="toolbar">
      <button
        class="ghost icon"
        aria-label="Undo"
        data-tip="Undo"
        disabled={not studio.history.can_undo()}
        on.click={studio.go_back()}
      >
        <Icon name={icons.undo_2}/>
      </button>
      <button
        class="ghost icon"
        aria-label="Redo"
        data-tip="Redo"
        disabled={not studio.history.can_redo()}
        on.click={studio.go_forward()}
      >
        <Icon name={icons.redo_2}/>
      </button>
    </div>
    <div class="panel"><FoldPanel/></div>
  </section>
}
