import widgets/toasts { ToastList }
import ./commands
import ./editor { Editor }
import ./finder { Finder }
import ./freedom_chart { FreedomChart }
import ./guide { Guide }
import ./merge_review { MergeReview }
import ./postcards { Postcards }
import ./settings { Settings }
import ./sharing { ShareButton }
import ./speaker { Speaker, WebSpeaker }
import ./studio
import ./transport { Transport }
import ./wording { ordinal }

with Speaker = WebSpeaker {}

view Page() {
  <main class="light" on.keydown={commands.press_key(event)}>
    <header>
      <h1>"The Tune Inside the Postcard"</h1>
      <p>
        "Play every {ordinal(studio.shape.zoom)} note of this melody, and you hear the very same melody, slower."
      </p>
      <ShareButton/>
    </header>
    <div class="front-and-back">
      <Postcards/>
      <div class="sheet back">
        <Transport/>
        <Settings/>
      </div>
    </div>
    <Editor/>
    <FreedomChart/>
    <Guide/>
    if studio.pending_merge is some(merge) { <MergeReview merge={merge}/> }
    if finder.is_open { <Finder/> }
    <ToastList/>
  </main>
}
