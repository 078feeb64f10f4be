// The choices that shape the loop.
import ./shapes { max_length, max_zoom, min_length, min_zoom }
import ./showing
import ./studio
import ./wording { ordinal }

pub view Settings() {
  <section class="stack" aria-labelledby="loop-title">
    <div class="row">
      <h2 id="loop-title">"The loop"</h2>
      <p id="summary" class="end" role="status">
        "{showing.shape.length} steps in {showing.tune.families.count().with_noun("family", "families")}"
      </p>
    </div>
    <label class="setting">
      "Length"
      <input
        type="range"
        min={min_length}
        max={max_length}
        value={showing.shape.length}
        on.input={studio.set_length(value)}
      />
    </label>
    <ZoomChoices/>
    <SecondZoomChoices/>
  </section>
}

view ZoomChoices() {
  <div class="setting">
    "Zoom"
    <div class="choices" role="group" aria-label="Zoom">
      for zoom in min_zoom..=max_zoom {
        <button
          aria-label="Every {ordinal(zoom)} note"
          aria-pressed={zoom == showing.zooms.first}
          disabled={zoom == showing.zooms.second}
          on.click={studio.set_zoom(zoom)}
        >
          {ordinal(zoom)}
        </button>
      }
    </div>
  </div>
}

view SecondZoomChoices() {
  <div class="setting">
    "Second zoom"
    <div class="choices second" role="group" aria-label="Second zoom">
      <button aria-pressed={showing.zooms.second is none} on.click={studio.set_second_zoom(none)}>
        "Off"
      </button>
      for zoom in min_zoom..=max_zoom {
        <button
          aria-label="Also every {ordinal(zoom)} note"
          aria-pressed={zoom == showing.zooms.second}
          disabled={zoom == showing.zooms.first}
          on.click={studio.set_second_zoom(zoom)}
        >
          {ordinal(zoom)}
        </button>
      }
    </div>
  </div>
}
