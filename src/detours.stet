// Keeps spare counts from turning into long walks.
//
// Pushing only moves paths outward, and all that stops it is the top speed. So with counts to spare
// it can send dancers far away, and jam them there. Such a move is laid out again with everyone on
// a leash, in just the counts that this calls for, and then they hold.
import ./effort
import ./faults
import ./geometry
import ./grid
import ./paths { Attempt, Leash }
import ./plan { Frame, is_on_stage }
import ./show { Counts, Limits }

// Tries longer and longer leashes, for as long as one could do better than `loose`. The shortest is
// the least distance, so safe paths that add no more than twice that are left as they are.
pub fn try_leashes(limits: Limits, from: Frame, counts: Counts, take loose: Attempt) -> Attempt {
  proved require loose.is_honest(limits, from, counts)
  proved require is_on_stage(limits, from), is_on_stage(limits, loose.frames[counts])
  claim result.is_honest(limits, from, counts) and result.frames[counts] == loose.frames[counts]

  // Safe paths are never lost, and a refusal tells of the same try as without this.
  claim result.faults.is_empty() or result.faults == loose.faults

  to = loose.frames[counts]
  even = walk_lengths(paths.even_walks(limits.decimals, from, to, counts))
  to_beat = longest_detour(loose.frames, even)
  longest = walk_lengths([from, to]).max() else 0

  unit = grid.spacing(limits.decimals)
  var length = limits.distance.round_up(unit), work = 0

  // It takes several steps to get around someone, however fast the dancers are.
  pace = min(limits.speed, length)
  while work < effort.max_leash_work {
    // Going out to the end of the leash and back adds twice its length.
    fewer = min((longest + 2 * length).ceil_div(pace), counts)
    if to_beat <= 2 * length and (loose.faults.is_empty() or fewer == counts) { break }

    leash = Leash { homes: paths.even_walks(limits.decimals, from, to, fewer), length }
    allowed = min(effort.leash_work_per_step * fewer * from.size, effort.max_leash_work - work)
    tight = paths.lay_out(limits, from, to, fewer, allowed, leash)
    work += tight.work
    is_better = not loose.faults.is_empty() or longest_detour(tight.frames, even) < to_beat
    if tight.faults.is_empty() and is_better {
      proof plan.holding_is_safe(limits, tight.frames, counts - fewer)
      frames = tight.frames + List.filled(counts - fewer, to)
      return Attempt { frames, faults: faults.find(limits, frames), work: loose.work + work }
    }

    length = (length * 3).ceil_div(2).round_up(unit)
  }

  Attempt { ..loose, work: loose.work + work }
}

// Returns the most that anyone's walk is longer than their even one.
fn longest_detour(frames: [Frame], even: [Int]) -> Int {
  var longest = 0
  for dancer, walk in walk_lengths(frames) { longest = max(longest, walk - even[dancer]) }
  longest
}

// Returns how far each dancer walks.
fn walk_lengths(frames: [Frame]) -> List<Int> {
  var totals = List.filled(frames[0].size, 0)
  for count in 1..frames.size {
    for dancer, place in frames[count] {
      totals[dancer] += geometry.distance(frames[count - 1][dancer], place)
    }
  }

  totals
}
