import widgets/toasts { ToastList }
import ./commands
import ./editor { Editor }
import ./finder { Finder }
import ./freedom_chart { FreedomChart }
import ./guide { Guide }
import ./merge_review { MergeReview }
import ./player
import ./postcards { Postcards }
import ./settings { Settings }
import ./shapes { Zoom }
import ./sharing { ShareButton }
import ./showing
import ./speaker { Speaker, WebSpeaker }
import ./transport { Transport }
import ./wording { ordinal }

with Speaker = WebSpeaker {}

view Page() {
  <main
    class="light"
    on.keydown={commands.press_key(event)}
    on.pointermove={player.keep_ahead()}
    on.pointerdown={player.keep_ahead()}
    on.pointerup={player.keep_ahead()}
  >
    <header>
      <h1>"The Tune Inside the Postcard"</h1>
      <p data-longest={opening([2, 3])}><span>{opening(showing.shape.zooms())}</span></p>
      <ShareButton/>
    </header>
    <div class="front-and-back">
      <Postcards/>
      <div class="sheet back">
        <Transport/>
        <Settings/>
      </div>
    </div>
    <Editor/>
    <FreedomChart/>
    <Guide/>
    if showing.pending_merge is some(merge) { <MergeReview merge={merge}/> }
    if finder.is_open { <Finder/> }
    <ToastList/>
  </main>
}

fn opening(zooms: [Zoom]) -> Text {
  choices = zooms.map(zoom => "every {ordinal(zoom)}").join(" or ")
  "Play {choices} note of this melody, and you hear the very same melody, slower."
}
