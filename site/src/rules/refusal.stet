// Why a change wasn't made.

pub type Refusal =
  | blank_name
  | name_taken
  | no_width
  | bad_weight
  | in_the_future
  | too_long_ago
  | minute_taken
  | after_pick(picked: Int)
  | seems_new(last: Int, unused_name: Text)
  | before_last_reading(last: Int)
  | rows_disagree
  | picks_disagree
  | no_such_reading
  | no_such_mushroom
  | pick_changed
  | name_changed
  | save_in_other_patch
  | remove_in_other_patch
  | remove_of_changed_mushroom
  | clear_of_changed_patch  // Clear says this too if the other patch has opened.
  | still_importing
  | wrong_columns
  | unreadable_row
  | unreadable_time
  | unreadable_width
  | unreadable_pick
  | weight_without_pick
  | on_line(line: Int, reason: Refusal)

// `when` words a minute by the grower's own clock.
pub fn Refusal.advice(self, when: fn(Int) -> Text) -> Text {
  match self {
    :blank_name => "Give the mushroom a name."
    :name_taken => "Another mushroom has that name."
    :no_width => "Give a width from 0.1 to 1000 mm."
    :bad_weight => "Give a weight from 0.1 to 5000 g, to one decimal place."
    :in_the_future => "That time hasn't come yet."
    :too_long_ago => "That's before 2000. Check the year."
    :minute_taken => "That mushroom already has a reading in that minute."
    :after_pick(picked) =>
      "That mushroom was picked on {when(picked)}, so a reading can't be later."
    :seems_new(last, unused_name) =>
      "That mushroom was last read on {when(last)}, and has been over twice that wide. "
        + "If this is a new cap, give it a new name, such as {unused_name}."
    :before_last_reading(last) =>
      "That mushroom was last read on {when(last)}, so its pick can't be earlier."
    :rows_disagree => "A mushroom would have two different widths in the same minute."
    :picks_disagree => "That mushroom has a different pick, in the patch or on an earlier line."
    :no_such_reading => "That reading is no longer there."
    :no_such_mushroom => "That mushroom is no longer there."
    :pick_changed => "That mushroom's pick changed while you were deciding, so nothing was saved."
    :name_changed => "That mushroom was renamed while you were deciding, so nothing was saved."
    :save_in_other_patch =>
      "The other patch opened while you were deciding, so nothing was changed."
    :remove_of_changed_mushroom =>
      "That mushroom changed while you were deciding, so nothing was removed."
    :remove_in_other_patch =>
      "The other patch opened while you were deciding, so nothing was removed."
    :clear_of_changed_patch => "The patch changed while you were deciding, so nothing was cleared."
    :still_importing => "An import was still running, so nothing was changed. Try again."
    :wrong_columns => "The columns should be mushroom, time and width_mm."
    :unreadable_row => "That isn't a row of a CSV file."
    :unreadable_time => "Write the time as 2027-01-31 08:30."
    :unreadable_width => "Give a width from 0.1 to 1000, to one decimal place."
    :unreadable_pick => "Write the time of the pick as 2027-01-31 08:30."
    :weight_without_pick => "A weight needs the time of its pick."
    :on_line(line, reason) => "Line {line}: {reason.advice(when)}"
  }
}
