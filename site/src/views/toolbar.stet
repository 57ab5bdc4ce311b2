// The buttons at the top of the page.
import icons { Icon }
import ../state/notebook
import ./icon_button { IconButton }

pub view Toolbar() {
  <div class="toolbar">
    <IconButton label="Undo" disabled={not notebook.can_undo} on.click={notebook.retrace(:back)}>
      <Icon name={icons.undo_2}/>
    </IconButton>
    <IconButton label="Redo" disabled={not notebook.can_redo} on.click={notebook.retrace(:forward)}>
      <Icon name={icons.redo_2}/>
    </IconButton>
  </div>
}
