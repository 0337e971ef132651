import icons { Icon }
import site
import widgets/tabs
import widgets/toasts
import widgets/tooltips
import ./color_panel { ColorPanel }
import ./fold_panel { FoldPanel }
import ./nest_panel { NestPanel }
import ./paper_panel { PaperPanel }
import ./pick
import ./printout { Printout }
import ./stage { Stage }
import ./studio

const config = site.Config { base: "./" }

table Step | label: Str {
  fold     | "Fold"
  nest     | "Nest"
  color    | "Color"
  paper    | "Paper"
}

var step = Step.fold

fn open_step(next: Step) {
  @step = next
  pick.end()
}

view Page() {
  <main class="studio">
    <header id="top">
      <h1>"The Folded Strip Dragon"</h1>
      <p>
        "Fold a strip of paper in half, again and again. Open each crease to a right angle, and out comes a dragon."
      </p>
    </header>
    <Stage/>
    <Controls/>
    <toasts.ToastList/>
    <tooltips.Tooltips/>
  </main>
  <Printout/>
}

view Controls() {
  <section class="controls" aria-label="Controls">
    <div class="toolbar">
      <tabs.Tabs
        id="steps"
        aria-label="Steps"
        items={Step.all}
        selected={@step}
        on.select={open_step(value)}
      >
        view label(item) { {item.label} }
      </tabs.Tabs>
      // The history is of plans, so on the other tabs it would undo something else.
      if @step is :fold | :nest { <HistoryButtons/> }
    </div>
    <tabs.Panel id="steps" class="panel">
      match @step {
        :fold => <FoldPanel/>
        :nest => <NestPanel/>
        :color => <ColorPanel/>
        :paper => <PaperPanel/>
      }
    </tabs.Panel>
  </section>
}

view HistoryButtons() {
  <button
    class="ghost icon"
    aria-label="Undo"
    data-tip="Undo"
    disabled={not studio.history.can_undo()}
    on.click={studio.go_back()}
  >
    <Icon name={icons.undo_2}/>
  </button>
  <button
    class="ghost icon"
    aria-label="Redo"
    data-tip="Redo"
    disabled={not studio.history.can_redo()}
    on.click={studio.go_forward()}
  >
    <Icon name={icons.redo_2}/>
  </button>
}
