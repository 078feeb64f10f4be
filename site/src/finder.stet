// The dialog in which a phrase is typed, and one of the loops that hold it is chosen.
import widgets/dialog { Dialog }
import ./lineup
import ./notes { all_notes }
import ./offers { Offer }
import ./phrases { Mistake, Phrase, max_words, min_words }
import ./player
import ./shapes { Length, Zooms, max_zoom, min_zoom }
import ./showing
import ./studio
import ./wording { ordinal }

pub var is_open = false
var picked = showing.zooms
var chosen_length: Length? = none

// This outlasts the dialog, so that another offer can be tried without typing the phrase again.
var typed = ""

live reading = phrases.read(@typed, showing.scale)

live found: List<Offer> = if @reading is :accepted(phrase) {
  offers.find(phrase, @picked)
} else {
  []
}

live chosen = @found.get(@found.find_where(offer => offer.length() == @chosen_length) else 0)

pub fn open() {
  pick(showing.zooms)
  @is_open = true
}

fn close() {
  player.stop_offer()
  @is_open = false
}

fn retype(text: Str) {
  @typed = text
  @chosen_length = none
}

fn pick(zooms: Zooms) {
  @picked = zooms
  @chosen_length = none
}

// This also puts away a phone's keyboard, which covers the offers.
fn focus_chosen() {
  if @chosen is some(offer) { Window.focus("offer-{offer.length()}") }
}

fn play_chosen() {
  if @chosen is some(offer) { player.play_offer(offer.tune) } else { player.stop_offer() }
}

// What's heard is always what Use it would give.
task follow_choice {
  run while @is_open
  restart on @chosen

  if lineup.is_offer { play_chosen() }
}

fn use_chosen() {
  offer = @chosen else return
  close()
  studio.use_offer(offer)
}

pub view Finder() {
  pitches = all_notes[1..].map(note => showing.scale.name_of(note))

  <Dialog class="paper-dialog finder" aria-labelledby="finder-title" on.close={close()}>
    <h2 id="finder-title">"Start from a phrase"</h2>
    <label>
      "Your phrase"
      <input
        autofocus
        autocomplete="off"
        autocorrect="off"
        autocapitalize="off"
        spellcheck="false"
        aria-describedby="phrase-help"
        value={@typed}
        on.input={retype(value)}
        on.keydown.enter={focus_chosen()}
      />
    </label>
    <p id="phrase-help">
      "{showing.scale.title} has " <b>{pitches.join(" ")}</b>
      ". Type " <kbd>"-"</kbd> " for a rest, " <kbd>"?"</kbd> " for any note, "
      <kbd>"b"</kbd> " for ♭ and an apostrophe for ′."
    </p>
    <p id="finding" role="status">{finding()}</p>
    if @reading is :accepted(phrase) {
      <fieldset id="zoom-counts">
        <legend>"Zoom"</legend>
        if showing.zooms.second is not none { <ZoomsChoice zooms={showing.zooms} phrase={phrase}/> }
        for zoom in min_zoom..=max_zoom {
          <ZoomsChoice zooms={Zooms { first: zoom }} phrase={phrase}/>
        }
      </fieldset>
    }
    if not @found.is_empty() {
      <fieldset id="offers">
        <legend>"Loop"</legend>
        for offer in @found key offer.length() { <OfferChoice offer={offer}/> }
      </fieldset>
    }
    <footer class="row">
      <button
        disabled={@chosen is none}
        on.click={if lineup.is_offer { player.stop_offer() } else { play_chosen() }}
      >
        if lineup.is_offer { "Stop listening" } else { "Hear it" }
      </button>
      <button class="end" on.click={close()}>"Close"</button>
      <button class="primary" disabled={@chosen is none} on.click={use_chosen()}>"Use it"</button>
    </footer>
  </Dialog>
}

view ZoomsChoice(zooms: Zooms, phrase: Phrase) {
  live count = offers.find(phrase, zooms).size

  name = zooms.all().map(zoom => ordinal(zoom)).join(" and ")

  <label class.pair={zooms.second is not none}>
    <input type="radio" name="zooms" checked={zooms == @picked} on.change={pick(zooms)}/>
    <span>"{name} " <small>{@count.with_noun("length", "lengths")}</small></span>
  </label>
}

view OfferChoice(offer: Offer) {
  free = offer.free_count().with_noun("family", "families")

  <label>
    <input
      type="radio"
      id="offer-{offer.length()}"
      name="offer"
      checked={offer.length() == @chosen?.length()}
      on.change={@chosen_length = offer.length()}
    />
    "{offer.length()} steps, from step {offer.start}, {free} free"
  </label>
}

fn finding() -> Text {
  match @reading {
    :refused(mistake) => explanation(mistake)
    :accepted(phrase) if @found.is_empty() => {
      count = offers.longest_opening(phrase, @picked)
      "The first {count} notes would fit."
    }
    :accepted(_) => "{@found.size.with_noun("length holds", "lengths hold")} your phrase."
  }
}

fn explanation(mistake: Mistake) -> Text {
  match mistake {
    :unknown_word(word) => "“{word}” isn't in the scale."
    :wrong_count(0) => "Type {min_words} to {max_words} words, separated by spaces."
    :wrong_count(count) => "A phrase has {min_words} to {max_words} words, and this has {count}."
    :no_notes => "A phrase needs at least one note or rest, and this has nothing but “?”."
  }
}
