// The buttons that act on the whole melody.
import icons { Icon }
import widgets/menus { Menu, MenuItem }
import ./album { Sample }
import ./finder
import ./showing
import ./studio
import ./wording

pub view Toolbar() {
  <div class="tools">
    <div class="phrase-tools">
      <button class="ghost small" on.click={finder.open()}>
        <Icon name={icons.music}/>"Start from a phrase"
      </button>
      <button class="ghost small" disabled={not showing.has_pins} on.click={studio.unpin()}>
        <Icon name={icons.pin_off}/>"Unpin"
      </button>
    </div>
    <Menu class="ghost small">
      view label() { <Icon name={icons.images}/>"Album" }
      for sample in Sample.all {
        shape = sample.piece().tune.shape()
        <MenuItem on.click={studio.open_sample(sample)}>
          <span class="sample">
            "{sample.title} " <small>"{shape.length} steps, {wording.zooms(shape.zooms)}"</small>
          </span>
        </MenuItem>
      }
    </Menu>
    <button class="ghost small" on.click={studio.invent()}>
      <Icon name={icons.dices}/>"Surprise me"
    </button>
    <button class="ghost small" on.click={studio.clear()}>
      <Icon name={icons.eraser}/>"Clear"
    </button>
    <button class="ghost small" on.click={studio.spread_out()}>
      <Icon name={icons.unfold_horizontal}/>"Spread out"
    </button>
    <div class="history-tools">
      <button class="ghost small" disabled={not showing.can_undo} on.click={studio.undo()}>
        <Icon name={icons.undo_2}/>"Undo"
      </button>
      <button class="ghost small" disabled={not showing.can_redo} on.click={studio.redo()}>
        <Icon name={icons.redo_2}/>"Redo"
      </button>
    </div>
  </div>
}
