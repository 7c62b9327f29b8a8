// Why a show has no plan if one of its transitions has none.
part of verdict

proof fn plan_has_each_transition(show: Show, frames: [Frame], index: Int) {
  require 0 <= index, begins_by_making(show, index + 1, frames)

  spec start = show.formations[..index].sum(each => each.counts)
  spec end = start + show.formations[index].counts
  claim 0 <= start and end < frames.size and leads_to(show, index, frames[start..end + 1])
}
