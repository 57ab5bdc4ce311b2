// What the page tells the grower about a change that it has made or refused.
import widgets/toasts
import ../rules/refusal { Refusal }
import ../words
import ./my_patch
import ./notebook

// This follows every confirmation of a reading or a pick, and is empty if the open patch is saved.
pub live unsaved_warning = if notebook.book == :sample {
  " It's in the sample, so it won't be saved."
} else if my_patch.has_failed_to_save {
  " My patch couldn't be saved, so export it to keep a copy."
} else {
  ""
}

pub fn advice(refusal: Refusal) -> Text { refusal.advice(minute => words.when(minute)) }

pub fn announce(change: Str) {
  toasts.show(
    change + @unsaved_warning,
    kind: if @unsaved_warning == "" { :success } else { :warning },
  )
}

// For a button or a key, which has no form to show a refusal in.
pub fn tell(refusal: Refusal) { toasts.show(advice(refusal), kind: :error) }

pub fn refuse_import(reason: Str) {
  toasts.show("Nothing was imported. {reason}", kind: :error, duration: 15s)
}
