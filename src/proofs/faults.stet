// Why `close_pairs` may skip the pairs that it does.
part of faults

spec fn is_extent_in(extent: Extent, before: [Point], after: [Point]) -> Bool {
  0 <= extent.dancer < before.size
    and before.size == after.size
    and extent
      == Extent(extent.dancer, Step { from: before[extent.dancer], to: after[extent.dancer] })
}

proof fn far_extents(least: Length, before: [Point], after: [Point], one: Extent, other: Extent) {
  require is_extent_in(one, before, after), is_extent_in(other, before, after)
  claim if other.left - one.right >= least
      or other.bottom - one.top >= least
      or one.bottom - other.top >= least {
    not come_too_close(least, before, after, one.dancer, other.dancer)
      and not come_too_close(least, before, after, other.dancer, one.dancer)
  }

  a = Step { from: before[one.dancer], to: after[one.dancer] }
  b = Step { from: before[other.dancer], to: after[other.dancer] }
  geometry.apart_on_one_axis(a, b, least)
  geometry.apart_on_one_axis(b, a, least)
  geometry.apart_either_way(a, b, least)
}
