// A piece while it's being composed, and what a new length or zoom does to it.
import ./merges { Merge }
import ./muse
import ./notes { Note }
import ./offers { Offer }
import ./pieces { Piece, Tempo }
import ./scales { Scale }
import ./shapes { Length, Shape, Zooms, fits }
import ./showing
import ./tunes { Tune }

pub type Draft {
  // What's showing.
  pub readonly piece: Piece,
  // The tune as it was when its notes were last chosen. Each new shape is worked out from it, so
  // one with few families doesn't flatten the melody for good.
  pub readonly your_tune: Tune,
  // The steps of your tune that hold the phrase. Only `marks()` says which are in force.
  pub readonly pins: List<Size>,
  // A second zoom whose conflicts are being shown. The piece doesn't change until it's accepted.
  pub readonly pending_merge: Merge? = none,
}
  claim @piece.tune.notes == @your_tune.reshaped(@piece.tune.shape()).notes
  claim every pin in @pins { pin < @your_tune.notes.size }
  // A merge is always of the tune as it is now, so accepting it can't overwrite a later change.
  claim if @pending_merge is some(merge) { merge.before == @piece.tune }

pub fn Draft.new(take piece: Piece) -> Draft {
  claim result.piece == piece and result.your_tune == piece.tune and result.pending_merge is none
  claim result.pins.is_empty()

  Draft { your_tune: piece.tune, piece, pins: [] }
}

// Accepts a draft from outside, but only if your tune gives its notes and has its pinned steps.
pub fn Draft.checked(take piece: Piece, take your_tune: Tune, pins: [Size]) -> Draft? {
  if your_tune.reshaped(piece.tune.shape()).notes != piece.tune.notes { return none }
  if pins.any(pin => pin >= your_tune.notes.size) { return none }
  Draft { piece, your_tune, pins }
}

pub fn Draft.shape(self) -> Shape { @piece.tune.shape() }

// Whether the length or any note differs from your tune's. Other zooms alone don't count.
pub fn Draft.is_regrouped(self) -> Bool {
  claim result == (@shape().length != @your_tune.shape().length or @hidden_count() > 0)

  @piece.tune.notes != @your_tune.notes
}

pub fn Draft.hidden_count(self) -> Size {
  claim result
    == if @shape().length == @your_tune.shape().length {
      range_list(0, @shape().length)
        .count(step => @piece.tune.notes[step] != @your_tune.notes[step])
    } else {
      0
    }

  @hidden_notes().count(hidden => hidden is not none)
}

// For each step that's showing, your tune's note if the shape has put another in its place.
pub fn Draft.hidden_notes(self) -> List<Note?> {
  spec showing = @piece.tune.notes
  spec yours = @your_tune.notes
  claim result.size == showing.size

  // At your tune's length, each of its notes is either showing or listed.
  claim if showing.size == yours.size {
    every step, note in yours { showing[step] == note or result[step] == note }
  }

  // Nothing else is listed, so at other lengths nothing is.
  claim every step, hidden in result {
    if hidden is some(note) {
      showing.size == yours.size and note == yours[step] and note != showing[step]
    }
  }

  List.filled_by(@piece.tune.notes.size, step => @hidden_note(step))
}

fn Draft.hidden_note(self, step: Size) -> Note? {
  if @piece.tune.notes.size != @your_tune.notes.size { return none }
  if @piece.tune.notes[step] == @your_tune.notes[step] { none } else { @your_tune.notes[step] }
}

// Whether a pinned step is missing, or shows another note.
pub fn Draft.is_broken(self) -> Bool {
  claim result == any pin in @pins {
    pin >= @shape().length or @piece.tune.notes[pin] != @your_tune.notes[pin]
  }

  // The line that says so is showing.
  claim if result { @is_regrouped() }

  not @piece.tune.agrees_at(@pins, @your_tune)
}

// The pins that are in force, which the page draws and protects.
pub fn Draft.marks(self) -> List<Size> {
  claim if @is_broken() { result.is_empty() } else { result == @pins }

  // A mark is never on a note that isn't the phrase's.
  claim every step in result { @piece.tune.notes.get(step) == @your_tune.notes[step] }

  if @is_broken() { [] } else { @pins }
}

// The new tune keeps the pins only if the phrase is whole now, and is still whole in it.
pub fn Draft.with_tune(self, take tune: Tune) -> Draft {
  claim result.piece.tune == tune and result.your_tune == tune and @is_played_like(result)

  @with_tune_and_pins(tune, if tune.agrees_at(@marks(), @piece.tune) { @marks() } else { [] })
}

fn Draft.with_tune_and_pins(self, tune: Tune, take pins: List<Size>) -> Draft {
  proved require every pin in pins { pin < tune.notes.size }

  Draft { piece: Piece { ..@piece, tune }, your_tune: tune, pins }
}

// The marked steps that keep `step` from being given `note`.
pub fn Draft.marks_against(self, step: Size, note: Note) -> List<Size> {
  require step < @piece.tune.notes.size
  claim every mark: Size {
    result.has(mark)
      == (@marks().has(mark)
        and @piece.tune.families.are_linked(step, mark)
        and @piece.tune.notes[mark] != note)
  }

  if @piece.tune.notes[step] == note { [] } else { @piece.tune.families.marks_in(step, @marks()) }
}

pub fn Draft.with_note(self, step: Size, note: Note) -> Draft {
  require step < @piece.tune.notes.size
  claim @keeps_phrase_in(result)
  claim if @piece.tune.notes[step] == note or @is_protected(step) {
    result == self
  } else {
    result.piece.tune == @piece.tune.with_note(step, note) and @is_recomposed_in(result)
  }

  if @piece.tune.notes[step] == note or not @marks_against(step, note).is_empty() { return self }
  @with_tune(@piece.tune.with_note(step, note))
}

pub fn Draft.has_free_family(self) -> Bool {
  claim result == any step in 0..@shape().length { not @is_protected(step) }

  not @piece.tune.families.free_of(@marks()).is_empty()
}

pub fn Draft.cleared(self) -> Draft {
  claim @keeps_phrase_in(result)
  claim if @has_free_family() { @is_recomposed_in(result) } else { result == self }
  claim every step, note in result.piece.tune.notes { @is_protected(step) or note == :rest }

  if @has_free_family() { @with_tune(@piece.tune.cleared(@marks())) } else { self }
}

pub fn Draft.with_surprise(self, seed: u32) -> Draft {
  claim @keeps_phrase_in(result)
  claim if @has_free_family() {
    @is_recomposed_in(result) and result.piece.tune.notes != @piece.tune.notes
  } else {
    result == self
  }

  if @has_free_family() { @with_tune(muse.invent(@piece.tune, @marks(), seed)) } else { self }
}

pub spec fn Draft.is_protected(self, step: Int) -> Bool {
  @piece.tune.families.has_mark(step, @marks())
}

// Whether each marked step is still marked in `next`, and has the same note.
pub spec fn Draft.keeps_phrase_in(self, next: Draft) -> Bool {
  next.marks() == @marks()
    and every step in @marks() { next.piece.tune.notes[step] == @piece.tune.notes[step] }
}

// Whether `next` is a new tune that changes no protected family, and pins just what was marked.
pub spec fn Draft.is_recomposed_in(self, next: Draft) -> Bool {
  next.your_tune == next.piece.tune
    and next.piece.tune.keeps_marked_families(@piece.tune, @marks())
    and next.pins == @marks()
    and @is_played_like(next)
}

// Gives none if the notes that are showing can't be spread out.
pub fn Draft.spread_out(self) -> Draft? {
  claim (result is none) == (@piece.tune.spread_out() is none)
  claim if result is some(next) {
    @piece.tune.is_spread_in(next.piece.tune)
      and next.your_tune == next.piece.tune
      and @is_played_like(next)
      and next.pending_merge is none
  }

  // Just the marked steps take their pins with them, so a broken phrase's are dropped.
  claim if result is some(next) {
    next.pins.size == @marks().size
      and every index, step in @marks() { next.pins[index] == 2 * step }
  }

  // Each pin is still marked, and is on the same note of the phrase as before.
  claim if result is some(next) {
    next.marks() == next.pins and every index, pin in next.pins {
      next.piece.tune.notes[pin] == @your_tune.notes[@pins[index]]
    }
  }

  @with_tune_and_pins(try @piece.tune.spread_out(), @marks().map(step => 2 * step))
}

pub fn Draft.with_offer(self, offer: Offer) -> Draft {
  claim result.piece.tune == offer.tune and result.your_tune == offer.tune
  claim result.pins == offer.pins() and not result.is_broken()
  claim @is_played_like(result) and result.pending_merge is none

  @with_tune_and_pins(offer.tune, offer.pins())
}

pub fn Draft.unpinned(self) -> Draft {
  claim result.pins.is_empty() and @has_notes_of(result) and @is_played_like(result)

  Draft { ..self, pins: [] }
}

// Goes back to your tune's notes, length, zooms and pins.
pub fn Draft.restored(self) -> Draft {
  claim result.piece.tune == @your_tune and result.your_tune == @your_tune
  claim @is_played_like(result) and result.pending_merge is none
  claim result.pins == @pins and not result.is_broken()

  @with_tune_and_pins(@your_tune, @pins)
}

pub fn Draft.with_scale(self, scale: Scale) -> Draft {
  claim result.piece.scale == scale and result.piece.tempo == @piece.tempo and @has_notes_of(result)

  Draft { ..self, piece: Piece { ..@piece, scale } }
}

pub fn Draft.with_tempo(self, tempo: Tempo) -> Draft {
  claim result.piece.tempo == tempo and result.piece.scale == @piece.scale and @has_notes_of(result)

  Draft { ..self, piece: Piece { ..@piece, tempo } }
}

pub spec fn Draft.is_played_like(self, other: Draft) -> Bool {
  other.piece.scale == @piece.scale and other.piece.tempo == @piece.tempo
}

// Whether they have the same notes showing, hidden by a length or a zoom, and under review.
pub spec fn Draft.has_notes_of(self, other: Draft) -> Bool {
  other.piece.tune == @piece.tune
    and other.your_tune == @your_tune
    and other.pending_merge == @pending_merge
}

pub fn Draft.with_length(self, length: Length) -> Draft {
  claim @is_played_like(result)
  claim @is_refitted_in(result, Shape { ..@shape(), length })

  @refitted(Shape { ..@shape(), length })
}

pub fn Draft.with_zooms(self, zooms: Zooms) -> Draft {
  // No choice of zooms costs your tune a note.
  claim result.your_tune == @your_tune and @is_played_like(result)

  claim if zooms.second is none {
    @is_refitted_in(result, Shape { ..@shape(), zooms })
  } else {
    @is_proposed_in(result, Shape { ..@shape(), zooms })
  }

  // Adding a second zoom changes no note by itself.
  claim if zooms.first == @shape().zooms.first and @shape().zooms.second is none {
    result.piece.tune.notes == @piece.tune.notes
  }

  // A new review starts with the notes of the marked steps.
  claim if result.pending_merge is some(proposed) {
    proposed == Merge(@piece.tune, proposed.after.shape(), marks: @marks())
  }

  wanted = Shape { ..@shape(), zooms }
  if zooms.second is none { return @refitted(wanted) }
  merge = Merge(@piece.tune, wanted, marks: @marks())
  proof merges.fitting_has_no_conflicts(merge)
  proof tunes.reshapes_alike(@your_tune, @shape(), wanted)
  if merge.conflicts().is_empty() { return @refitted(wanted) }
  Draft { ..self, pending_merge: merge }
}

fn Draft.refitted(self, shape: Shape) -> Draft {
  Draft {
    piece: Piece { ..@piece, tune: @your_tune.reshaped(shape) },
    your_tune: @your_tune,
    pins: @pins,
  }
}

// Whether `next` shows your tune in another shape, with no review, and still remembers it.
pub spec fn Draft.is_refitted_in(self, next: Draft, shape: Shape) -> Bool {
  next.shape() == shape and next.your_tune == @your_tune and next.pending_merge is none
}

// Whether `next` has the shape already if the melody fits it, and otherwise has it under review.
pub spec fn Draft.is_proposed_in(self, next: Draft, shape: Shape) -> Bool {
  if fits(@piece.tune.notes, shape) {
    next.shape() == shape and next.pending_merge is none
  } else {
    next.piece == @piece and next.pending_merge is some(merge) and merge.after.shape() == shape
  }
}

pub fn Draft.keeping(self, step: Size) -> Draft {
  require step < @piece.tune.notes.size
  claim result.piece == @piece and result.your_tune == @your_tune

  // The note that's picked is the one that's merged, and the other conflicts stay as they were set.
  claim if @pending_merge is some(merge) {
    result.merged().piece.tune == merge.after.with_note(step, @piece.tune.notes[step])
  }

  Draft { ..self, pending_merge: @pending_merge?.keeping(step) }
}

pub fn Draft.without_merge(self) -> Draft {
  claim result.piece == @piece and result.your_tune == @your_tune and result.pending_merge is none

  Draft { ..self, pending_merge: none }
}

// Whether the review warns that the phrase will be unpinned.
pub fn Draft.merge_unpins(self) -> Bool {
  // No pin is lost without the warning, and it's never a false alarm.
  claim result == (@merged().pins != @pins)

  claim if @is_broken() {
    result == (@pending_merge is not none)
  } else {
    result == any step in @marks() { @merged().piece.tune.notes[step] != @piece.tune.notes[step] }
  }

  // The warning is true: Merge drops the pins if it's given, and keeps the marks if it isn't.
  claim if result { @merged().pins.is_empty() } else { @keeps_phrase_in(@merged()) }

  @pending_merge is some(merge)
    and (@is_broken() or not merge.after.agrees_at(@marks(), @piece.tune))
}

pub fn Draft.merged(self) -> Draft {
  claim result.piece == Piece { ..@piece, tune: @pending_merge?.after else @piece.tune }
  claim result.your_tune == (@pending_merge?.after else @your_tune) and result.pending_merge is none
  claim if @pending_merge is not none and @is_broken() { result.pins.is_empty() }

  // No note that's showing is lost, unless it was listed in a conflict.
  claim every step in 0..@piece.tune.notes.size {
    result.piece.tune.notes[step] == @piece.tune.notes[step]
      or @pending_merge is some(merge) and merge.conflicts().has(merge.after.families.heads[step])
  }

  // Unless the piece is regrouped, which the review warns of, the same goes for your tune.
  claim @is_regrouped() or every step, note in @your_tune.notes {
    result.your_tune.notes.get(step) == note
      or @pending_merge is some(merge) and merge.conflicts().has(merge.after.families.heads[step])
  }

  if @pending_merge is some(merge) { @with_tune(merge.after) } else { self }
}

// Only a new tune or Unpin costs the composer their pins.
pub proof fn settings_keep_the_pins(draft: Draft, shape: Shape, scale: Scale, tempo: Tempo) {
  claim draft.with_length(shape.length).pins == draft.pins
  claim draft.with_zooms(shape.zooms).pins == draft.pins
  claim draft.with_scale(scale).pins == draft.pins and draft.with_tempo(tempo).pins == draft.pins
  claim draft.without_merge().pins == draft.pins
  claim every step in 0..draft.piece.tune.notes.size { draft.keeping(step).pins == draft.pins }
}

// A length that's only passed through leaves no trace, and sliding back brings back the melody.
pub proof fn sliding_loses_nothing(draft: Draft, passed: Length, chosen: Length) {
  claim draft.with_length(passed).with_length(chosen).piece.tune.notes
    == draft.with_length(chosen).piece.tune.notes
  claim draft.with_length(passed).with_length(draft.shape().length).piece.tune.notes
    == draft.piece.tune.notes
}

// Whichever way they were reached, the same length and zooms show the same notes of a tune, and the
// tune's own show all of it.
pub proof fn settings_decide_the_notes(one: Draft, other: Draft) {
  claim if one.your_tune == other.your_tune and one.shape() == other.shape() {
    one.piece.tune.notes == other.piece.tune.notes
  }

  claim if one.shape() == one.your_tune.shape() { one.piece.tune.notes == one.your_tune.notes }
}
