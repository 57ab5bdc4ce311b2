// The buttons at the top of the page.
import icons { Icon }
import uploads { FileButton }
import widgets/dialog
import ../rules/mushroom { Mushroom }
import ../state/changes
import ../state/files
import ../state/notebook
import ./guide { HelpDialog }
import ./icon_button { IconButton }

pub view Toolbar() {
  var shows_help = false

  live is_empty = notebook.open_patch.mushrooms.is_empty()

  <div class="toolbar">
    <IconButton label="Undo" disabled={not notebook.can_undo} on.click={changes.retrace(:back)}>
      <Icon name={icons.undo_2}/>
    </IconButton>
    <IconButton label="Redo" disabled={not notebook.can_redo} on.click={changes.retrace(:forward)}>
      <Icon name={icons.redo_2}/>
    </IconButton>
    <FileButton
      class="ghost icon small"
      aria-label="Import CSV"
      data-tip="Import CSV"
      accept=".csv,text/csv"
      on.files={for file in value { files.import_sheet(file) }}
    >
      <Icon name={icons.folder_open}/>
    </FileButton>
    <IconButton label="Export CSV" disabled={@is_empty} on.click={files.export_sheet()}>
      <Icon name={icons.download}/>
    </IconButton>
    <IconButton label="Clear the patch" disabled={@is_empty} on.click={await clear_if_sure()}>
      <Icon name={icons.shovel}/>
    </IconButton>
    <IconButton label="Help" on.click={@shows_help = true}><Icon name={icons.info}/></IconButton>
  </div>
  if @shows_help { <HelpDialog on.close={@shows_help = false}/> }
}

fn clear_if_sure() {
  (asked_about, seen) = (notebook.book, copy notebook.open_patch.mushrooms)
  if await confirm_clearing(seen) {
    changes.apply_if_open(asked_about, :clear(seen), otherwise: :patch_changed)
  }
}

pub fn confirm_clearing(seen: List<Mushroom>) -> Bool {
  readings = seen.sum(it => it.readings.size).with_noun("reading", "readings")
  detail =
    "The whole patch goes, every flush, with {readings} in all. Export it first to keep a copy."
  await dialog.confirm("Clear this patch?", detail: detail, accept: "Clear", is_destructive: true)
}
