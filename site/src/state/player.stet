// Where the time-lapse has got to.
import ../rules/scene { Scene }
import ../rules/timeline { Timeline }
import ./notebook

live timeline = Timeline(notebook.growths)
live tracks = notebook.growths.map(growth => @timeline.track(growth, 0))
live latest = notebook.growths.map(it => it.mushroom.last().minute).max() else 0

pub live scene = Scene {
  timeline: @timeline,
  tracks: @tracks,
  blend: 0,
  progress: @timeline.calendar.progress_at(@latest),
}
