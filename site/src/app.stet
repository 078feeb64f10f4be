import widgets/toasts { ToastList }
import ./commands
import ./editor { Editor }
import ./finder { Finder }
import ./freedom_chart { FreedomChart }
import ./guide { Guide }
import ./merge_review { MergeReview }
import ./postcards { Postcards }
import ./scheduler
import ./settings { Settings }
import ./shapes { Zoom }
import ./sharing { ShareButton }
import ./showing
import ./speaker { Speaker, WebSpeaker }
import ./transport { Transport }
import ./wording { ordinal }

with Speaker = WebSpeaker {}

view Page() {
  // A busy browser puts the pointer and the drawing before its timers. So that the scheduler isn't
  // kept waiting while the pointer moves and clicks, each of those events keeps it ahead too.
  <main
    class="light"
    on.keydown={commands.press_key(event)}
    on.pointermove={scheduler.schedule_ahead(:usual)}
    on.pointerdown={scheduler.schedule_ahead(:usual)}
    on.pointerup={scheduler.schedule_ahead(:usual)}
  >
    <header>
      <h1>"The Tune Inside the Postcard"</h1>
      <p data-longest={opening([2, 3])}><span>{opening(showing.zooms.all())}</span></p>
      <ShareButton/>
    </header>
    <div class="front-and-back">
      <Postcards/>
      <div class="sheet back">
        <Transport/>
        <Settings/>
      </div>
    </div>
    <Editor/>
    <FreedomChart/>
    <Guide/>
    if showing.pending_merge is some(merge) { <MergeReview merge={merge}/> }
    if finder.is_open { <Finder/> }
    <ToastList/>
  </main>
}

fn opening(zooms: [Zoom]) -> Text {
  choices = zooms.map(zoom => "every {ordinal(zoom)}").join(" or ")
  "Play {choices} note of this melody, and you hear the very same melody, slower."
}
