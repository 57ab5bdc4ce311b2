// The buttons at the top of the page.
import icons { Icon }
import uploads { FileButton }
import ../state/changes
import ../state/files
import ../state/notebook
import ./guide { HelpDialog }
import ./icon_button { IconButton }
import ./questions

pub view Toolbar() {
  var shows_help = false

  live is_empty = notebook.open.patch.mushrooms.is_empty()

  <div class="toolbar">
    <IconButton
      label="Undo"
      disabled={not notebook.open.can_undo}
      on.click={changes.retrace(:back)}
    >
      <Icon name={icons.undo_2}/>
    </IconButton>
    <IconButton
      label="Redo"
      disabled={not notebook.open.can_redo}
      on.click={changes.retrace(:forward)}
    >
      <Icon name={icons.redo_2}/>
    </IconButton>
    <FileButton
      class="ghost icon small"
      aria-label="Import CSV"
      data-tip="Import CSV"
      accept=".csv,text/csv"
      on.files={for file in value { files.import_sheet(file) }}
    >
      <Icon name={icons.folder_open}/>
    </FileButton>
    <IconButton label="Export CSV" disabled={@is_empty} on.click={files.export_sheet()}>
      <Icon name={icons.download}/>
    </IconButton>
    <IconButton
      label="Clear the patch"
      disabled={@is_empty}
      on.click={await questions.apply_if_sure(:clear(notebook.open.patch.mushrooms))}
    >
      <Icon name={icons.shovel}/>
    </IconButton>
    <IconButton label="Help" on.click={@shows_help = true}><Icon name={icons.info}/></IconButton>
  </div>
  if @shows_help { <HelpDialog on.close={@shows_help = false}/> }
}
