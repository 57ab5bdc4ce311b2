// The questions that Remove and Clear ask.
import widgets/dialog
import ../rules/mushroom { Mushroom }
import ../rules/patch { Change }
import ../state/decision
import ../state/notices

// Each holds what's about to go, as the grower sees it.
pub type Question = remove(Mushroom) | clear(List<Mushroom>)

pub fn apply_if_sure(question: Question) {
  deciding = decision.begin()
  (is_sure, change) = match question {
    :remove(seen) => (await confirm_removing(seen), Change.remove(seen))
    :clear(seen) => (await confirm_clearing(seen), Change.clear(seen))
  }

  if is_sure {
    deciding.carry_out(change) catch refusal { notices.tell(refusal) }
  }
}

fn confirm_removing(seen: Mushroom) -> Bool {
  and_pick = if seen.pick is none { "" } else { " and its pick" }
  detail = "Its {seen.readings.size.with_noun("reading", "readings")}{and_pick} will go with it."
  await dialog.confirm(
    "Remove {seen.name}?",
    detail: detail,
    accept: "Remove",
    is_destructive: true,
  )
}

fn confirm_clearing(seen: List<Mushroom>) -> Bool {
  readings = seen.sum(it => it.readings.size).with_noun("reading", "readings")
  detail =
    "The whole patch goes, every flush, with {readings} in all. Export it first to keep a copy."
  await dialog.confirm("Clear this patch?", detail: detail, accept: "Clear", is_destructive: true)
}
