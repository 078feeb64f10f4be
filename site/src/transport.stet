// The controls for listening.
import icons { Icon }
import ./lineup
import ./pieces { max_tempo, min_tempo }
import ./player
import ./scales { Scale }
import ./showing
import ./studio

pub view Transport() {
  <section class="stack" aria-label="Listen">
    <div class="row">
      <button class="primary large" on.click={player.toggle()}>
        if player.is_playing {
          <Icon name={icons.square}/>"Stop"
        } else {
          <Icon name={icons.play}/>"Play"
        }
      </button>
      <button class="large" on.click={player.dive()}>
        <Icon name={icons.zoom_in}/>"Step through"
      </button>
      <label class="end">
        <input
          type="checkbox"
          role="switch"
          checked={lineup.is_endless}
          on.change={player.set_endless(checked)}
        />
        "Keep falling"
      </label>
    </div>
    <div class="voices" role="group" aria-label="Copies to hear">
      for voice in lineup.voices {
        <label>
          <input
            type="checkbox"
            checked={not lineup.muted.has(voice.instrument)}
            on.change={player.toggle_voice(voice.instrument)}
          />
          <span>
            "{voice.instrument.title} "
            <small>
              if voice.pace == 1 { "full speed" } else { "1/{voice.pace} speed" }
            </small>
          </span>
        </label>
      }
    </div>
    <label class="setting">
      <span>"Tempo " <span id="tempo">"{showing.piece.tempo}"</span></span>
      <input
        aria-label="Tempo"
        type="range"
        min={min_tempo}
        max={max_tempo}
        step="10"
        aria-valuetext="{showing.piece.tempo} steps a minute"
        value={showing.piece.tempo}
        on.input={studio.set_tempo(value)}
      />
    </label>
    <label class="setting">
      "Scale"
      <select value={showing.scale} on.change={studio.set_scale(value)}>
        for scale in Scale.all { <option value={scale.name}>{scale.title}</option> }
      </select>
    </label>
  </section>
}
