// The stack of postcards. Each shows a melody as a row of houses, and the next card through a hole.
import ./follower
import ./notes { Note }
import ./player
import ./scenery { Hole, card_height, card_width, street_y }
import ./shapes { zoomed }
import ./showing
import ./wording { ordinal }

// The cards go round from noon to sunset, night and dawn.
const sky_count = 4

// How much smaller than the front card a card can be, and still be drawn or still have windows.
const smallest_card = 0.03
const smallest_detailed_card = 0.1

// How far down the stack a card is. Its melody is every `pace`th note of the front card's.
data Place { depth: Int = 0, pace: Int = 1, scale: F64 = 1.0 }

fn Place.through(self, hole: Hole) -> Place {
  Place { depth: @depth + 1, pace: @pace * hole.zoom, scale: @scale * hole.scale }
}

live holes = scenery.holes(showing.zooms)
live entered_hole = @holes.first_where(hole => hole.zoom == follower.heard.dive?.zoom)
live camera = @entered_hole?.camera(follower.descent)

pub view Postcards() {
  <svg
    class="postcards"
    viewBox="0 0 {card_width} {card_height}"
    role="img"
    aria-label="Postcards inside postcards. On each, the heights of the houses are the melody."
  >
    <defs>
      for sky in 0..sky_count {
        <linearGradient id="sky-{sky}" class="sky-{sky}" x2="0" y2="1">
          <stop class="zenith" offset="0"/>
          <stop class="horizon" offset="0.85"/>
        </linearGradient>
      }
    </defs>
    // The key keeps the balloons from sliding over when the next card becomes the front one.
    <g key={follower.heard.depth} class="camera" transform={@camera}>
      <Postcard melody={showing.tune.notes} place={Place { depth: follower.heard.depth }}/>
    </g>
  </svg>
}

view Postcard(melody: List<Note>, place: Place) {
  sky = place.depth % sky_count

  <g class="postcard sky-{sky}" data-pace={place.pace}>
    <rect class="paper" x="8" y="6" width="984" height="628" rx="10"/>
    <rect x="32" y="28" width="936" height="544" fill="url(#sky-{sky})"/>
    <Landscape/>
    <Street melody={melody} is_detailed={place.scale >= smallest_detailed_card}/>
    <Lettering pace={place.pace}/>
    for hole in @holes {
      <Peephole hole={hole} on.enter={if place.pace == 1 { player.dive_through(hole.zoom) }}>
        // The inner card is really read off this one, so the likeness is no trick of the drawing.
        if place.through(hole).scale >= smallest_card {
          <Postcard melody={zoomed(melody, hole.zoom)} place={place.through(hole)}/>
        }
      </Peephole>
    }
    <Balloon melody={melody} pace={place.pace}/>
  </g>
}

view Peephole(hole: Hole, on.enter, children: view()) {
  // The keyboard has the Step through button in place of this click.
  <g
    class="hole"
    role="presentation"
    on.click={on.enter()}
    transform="translate({hole.x} {hole.y}) scale({hole.scale})"
  >
    <rect class="cut-edge" x="3" y="5" width={card_width} height={card_height}/>
    <rect class="gap" width={card_width} height={card_height}/>
    children()
    <path class="cast-shadow" d="M0 0H1000V34H26V640H0z"/>
    <path class="cast-shadow" d="M0 0H1000V20H16V640H0z"/>
  </g>
}

view Landscape() {
  <path
    class="stars"
    d="M70 60h0M190 48h0M205 200h0M60 250h0M150 320h0M330 38h0M790 70h0M820 215h0M930 250h0M870 330h0"
  />
  <circle class="halo" cx="130" cy="104" r="64"/>
  <circle class="sun" cx="130" cy="104" r="42"/>
  <path
    class="clouds"
    d="M62 250a20 20 0 0 1 18-30a32 32 0 0 1 60-10a24 24 0 0 1 38 14a13 13 0 0 1 4 26z"
  />
  <path
    class="clouds"
    d="M800 290a16 16 0 0 1 12-26a22 22 0 0 1 36-12a30 30 0 0 1 56 8a16 16 0 0 1 14 30z"
  />
  <path class="far-hills" d="M32 400Q110 300 210 380T430 420T660 400T850 360T968 390V540H32z"/>
  <path class="near-hills" d="M32 470Q160 400 320 460T640 465T968 440V540H32z"/>
  <rect class="sea" x="32" y={street_y} width="936" height="32"/>
  <path class="ripples" d="M50 555H950M85 564H950"/>
  <rect class="quay" x="32" y={street_y} width="936" height="6"/>
}

// A pitch is a house, as tall as the pitch is high, and a rest is a tree.
view Street(melody: List<Note>, is_detailed: Bool) {
  <g class="street">
    for step, note in melody key step {
      lot = scenery.lot(melody, step)
      <g class="note-{note.number()}">
        if note is :pitch(degree) {
          <rect
            class="wall"
            x={lot.left + 1.0}
            y={lot.eaves}
            width={lot.width - 2.0}
            height={street_y - lot.eaves}
          />
          if is_detailed {
            <path class="roof" d={lot.roof(degree)}/>
            <path class="windows" d={lot.windows()}/>
          }
        } else {
          <path class="trunk" d="M{lot.middle()} {street_y} v-14"/>
          <ellipse
            class="leaves"
            cx={lot.middle()}
            cy={street_y - 21.0}
            rx={min(lot.width * 0.4, 12.0)}
            ry="13"
          />
        }
      </g>
    }
  </g>
}

// A balloon hops from roof to roof on each card that's being heard, and lights the house below.
view Balloon(melody: List<Note>, pace: Int) {
  live heard = follower.step_heard(pace)

  step = @heard else return
  note = melody.get(step) else return
  lot = scenery.lot(melody, step)

  <path class="lit" d={lot.walls()}/>
  <g
    class="balloon note-{note.number()}"
    class.setting-off={step == 0}
    style.translate="{lot.middle()}px {lot.ridge()}px"
    data-step={step}
  >
    <circle key={step} class="chime" cy="-52" r="27"/>
    <path class="basket" d="M-11-26L-6-12H6L11-26M-6-12v8H6v-8"/>
    <path class="envelope" d="M-9-22C-16-32-27-39-27-53a27 27 0 0 1 54 0C27-39 16-32 9-22z"/>
    if note != :rest { <text y="-42">{showing.scale.name_of(note)}</text> }
  </g>
}

view Lettering(pace: Int) {
  <text class="greeting" x="500" y="614">
    if pace == 1 { "Greetings from the tune" } else { "Greetings from every {ordinal(pace)} note" }
  </text>
  <g transform="translate(912 94) rotate(4)">
    <rect class="stamp-edge" x="-38" y="-46" width="76" height="92"/>
    <rect class="stamp" x="-32" y="-40" width="64" height="80"/>
    if pace < 1000 {
      <text class="stamp-value" y="4">
        if pace == 1 { "Full" } else { "1/{pace}" }
      </text>
    }
    <text class="stamp-unit" y="26">"SPEED"</text>
  </g>
  <path
    class="postmark"
    d="M800 112q15-10 30 0t30 0t30 0M800 124q15-10 30 0t30 0t30 0M800 136q15-10 30 0t30 0t30 0"
  />
}
