// What outlasts a reload: the notebook in the browser's storage, and the link in its address.
import router
import storage
import ./album { Sample }
import ./drafts { Draft }
import ./notebooks { Entry, Notebook }
import ./pieces
import ./timelines { Outcome, Timeline }

// Earlier versions of the page saved a single piece, with which a notebook begins.
live lone_piece = storage.slot("piece", Text())
live first_draft = Draft(pieces.decode(@lone_piece.value) else Sample.harbor.piece())
live notebook = storage.slot("notebook", Notebook(Entry(@first_draft)))

pub fn load() -> Timeline {
  var drafts = @notebook.value.drafts()
  latest = drafts.pop() else @first_draft
  Timeline(drafts, latest)
}

pub fn link_code() -> Text? { router.query("tune") }

// Nothing else saves a piece or changes the address. `draft` is the one that's now showing.
pub fn keep(outcome: Outcome, draft: Draft) {
  match outcome {
    :nothing_to_keep => {}
    :changed => {
      entry = Entry(draft)
      @notebook.change(it => it.write(entry))
      remove_link()
    }

    // A link's piece isn't saved until it's changed, so a reload finds it by the address.
    :back_to_link(code) => router.replace("./?tune={code}")

    // Saving one's own piece again would put it ahead of what another tab has composed since.
    :back_from_link => remove_link()
  }
}

// A reload would otherwise open the link's piece over the one that's showing.
fn remove_link() {
  if link_code() is not none { router.replace("./") }
}
