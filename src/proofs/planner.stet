// Why a show has no plan if one of its transitions has none.
part of planner

proof fn plan_has_each_transition(safe: Plan, index: Int) {
  require 0 <= index < safe.show.formations.size

  spec start = safe.show.formations[..index].sum(each => each.counts)
  spec end = start + safe.show.formations[index].counts
  claim 0 <= start
    and end < safe.frames.size
    and leads_to(safe.show, index, safe.frames[start..end + 1])
}
