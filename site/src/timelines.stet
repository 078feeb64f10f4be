// The draft that's showing, and the versions that Undo and Redo lead to.
import extra/undo { History }
import ./drafts { Draft }
import ./notebooks { max_entries }

// A run of changes from one slider is undone as one.
pub type Slider = length | tempo

// The ways in which another draft comes to be showing.
pub type Move = change(Draft, slider: Slider?) | open_link(Draft, code: Text) | undo | redo

// What a move came to. It's all that saves.stet needs to know.
pub type Outcome = nothing_to_keep | changed | back_to_link(code: Text) | back_from_link

// A version has a link's code only while that link's piece has been looked at and not changed.
data Version { draft: Draft, link_code: Text? = none }

pub type Timeline { present: Version, history: History<Version>, last_slider: Slider? = none }

// The `earlier` drafts are oldest first.
pub fn Timeline.new(take earlier: List<Draft>, take latest: Draft) -> Timeline {
  // Each entry of a full notebook may have two drafts.
  var history = History<Version>.new(max_steps: 2 * max_entries)
  for draft in take earlier { history.record(Version { draft }) }
  Timeline { present: Version { draft: latest }, history }
}

pub fn Timeline.draft(self) -> read Draft { @present.draft }

pub fn Timeline.can_undo(self) -> Bool { @history.can_undo() }

pub fn Timeline.can_redo(self) -> Bool { @history.can_redo() }

pub fn Timeline.apply(edit self, take move: Move) -> Outcome {
  match take move {
    :change(draft, slider) => @change(draft, slider)
    :open_link(draft, code) => @open_link(draft, code)
    :undo => @retrace(is_undo: true)
    :redo => @retrace(is_undo: false)
  }
}

fn Timeline.change(edit self, take draft: Draft, slider: Slider?) -> Outcome {
  previous = @settled().draft

  // Opening, changing or canceling a review leaves the piece as it was.
  if draft.without_merge() == previous {
    @present.draft = draft
    return :nothing_to_keep
  }

  // Neither version has a link's code, so from now on a link's piece is saved like any other.
  if slider is none or slider != @last_slider { @history.record(Version { draft: previous }) }
  @present = Version { draft }
  @last_slider = slider
  :changed
}

fn Timeline.open_link(edit self, take draft: Draft, take code: Text) -> Outcome {
  @history.record(@settled())
  @present = Version { draft, link_code: code }
  @last_slider = none
  :nothing_to_keep
}

fn Timeline.retrace(edit self, is_undo: Bool) -> Outcome {
  var reached = @settled()
  has_moved = if is_undo { @history.undo(edit reached) } else { @history.redo(edit reached) }
  if not has_moved { return :nothing_to_keep }

  was_on_link = @present.link_code is not none
  @present = reached
  @last_slider = none
  if @present.link_code is some(code) { return :back_to_link(code) }
  if was_on_link { :back_from_link } else { :changed }
}

// Undo and Redo never lead back into a review.
fn Timeline.settled(self) -> Version { Version { ..@present, draft: @draft().without_merge() } }
