import icons { Icon }
import widgets/menus
import widgets/tooltips
import ../rules/peg { board_height, board_width }
import ../rules/shapes { Shape }
import ../state/bench
import ../state/changes
import ../state/editing
import ../state/keyboard
import ../state/sharing
import ../state/spotlight
import ./drawing { band_path }

pub view Toolbar() {
  <div class="toolbar">
    <menus.Menu>
      view label() { <Icon name={icons.shapes}/>"Shapes" }
      for shape in Shape.all {
        <menus.MenuItem on.click={editing.start_from(shape.board())}>
          <Thumbnail shape={shape}/>{shape.title}
        </menus.MenuItem>
      }
    </menus.Menu>
    <button
      data-tip="Or double-click the board"
      on.click={editing.add_peg(spotlight.lit_or_own_board.roomiest_place())}
    >
      <Icon name={icons.plus}/>"Add peg"
    </button>
    <button
      class="ghost icon"
      aria-label="Undo"
      data-tip="Undo"
      disabled={not bench.can_undo}
      on.click={changes.undo()}
    >
      <Icon name={icons.undo_2}/>
    </button>
    <button
      class="ghost icon"
      aria-label="Redo"
      data-tip="Redo"
      disabled={not bench.can_redo}
      on.click={changes.redo()}
    >
      <Icon name={icons.redo_2}/>
    </button>
    <button
      class="ghost icon"
      aria-label="Copy a link"
      data-tip="Copy a link to this {sharing.subject}"
      on.click={await sharing.copy_link()}
    >
      <Icon name={icons.link}/>
    </button>
    <button
      class="ghost icon"
      aria-label="Help"
      data-tip="How to play"
      on.click={keyboard.set_help_open(true)}
    >
      <Icon name={icons.circle_question_mark}/>
    </button>
    <tooltips.Tooltips/>
  </div>
}

view Thumbnail(shape: Shape) {
  <svg class="thumbnail" viewBox="0 0 {board_width} {board_height}" aria-hidden="true">
    <path d={band_path(shape.board(), Map())}/>
  </svg>
}
