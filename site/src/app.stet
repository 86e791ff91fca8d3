import ./state/painter
import ./state/studio
import ./views/picture { Picture }
import ./views/verdict { Verdict }

view Page() {
  <div class="app dark">
    <header class="masthead">
      <h1>"Curved Headline Fitter"</h1>
    </header>
    <main>
      <section class="workbench" aria-label="Thumbnail">
        <input
          class="headline"
          aria-label="Headline"
          placeholder="Type a headline"
          autocomplete="off"
          value={studio.design.text}
          on.input={studio.set_text(value)}
        />
        <div class="stage">
          <Picture scene={painter.scene} width={1920} height={1080} aria-label="The thumbnail"/>
        </div>
        <Verdict/>
      </section>
    </main>
  </div>
}
