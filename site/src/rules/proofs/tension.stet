// Inductions along one rope, which tension.stet applies to each layer of a rig.
part of tension

proof fn nothing_is_lost(pull: Int, pulleys: [Efficiency]) {
  require every efficiency in pulleys { efficiency == 100 }
  claim last_strand(pull, pulleys) == pull
  claim all_strands(pull, pulleys) == pull * (pulleys.size + 1)

  if pulleys.size > 0 { nothing_is_lost(pull, pulleys[..pulleys.size - 1]) }
}

proof fn strands_are_no_tighter(weak: Int, worse: [Efficiency], strong: Int, better: [Efficiency]) {
  require 0 <= weak <= strong and worse.size == better.size
  require every i in 0..worse.size { worse[i] <= better[i] }
  claim last_strand(weak, worse) <= last_strand(strong, better)
  claim all_strands(weak, worse) <= all_strands(strong, better)

  if worse.size > 0 {
    last = worse.size - 1
    strands_are_no_tighter(weak, worse[..last], strong, better[..last])
  }
}

// The share has a factor of 100 for each of this many pulleys.
spec fn has_hundreds(share: Int, count: Int) -> Bool {
  count <= 0 or (share % 100 == 0 and has_hundreds(share / 100, count - 1))
}

proof fn hundreds_are_kept(share: Int, times: Int, other: Int, count: Int) {
  require has_hundreds(share, count) and has_hundreds(other, count)
  claim has_hundreds(share * times, count) and has_hundreds(share + other, count)
  claim has_hundreds(other, count - 1)

  if count > 0 {
    hundreds_are_kept(share / 100, times, other / 100, count - 1)
  }
}

// Each pulley uses up one factor of 100, so none leaves a remainder while they last.
proof fn nothing_is_rounded(pull: Int, pulleys: [Efficiency], count: Int) {
  require has_hundreds(pull, count) and pulleys.size <= count
  claim has_hundreds(last_strand(pull, pulleys), count - pulleys.size)
  claim has_hundreds(all_strands(pull, pulleys), count - pulleys.size)
  claim every i in 0..pulleys.size { last_strand(pull, pulleys[..i]) % 100 == 0 }

  if pulleys.size > 0 {
    last = pulleys.size - 1
    (strand, earlier) = (last_strand(pull, pulleys[..last]), all_strands(pull, pulleys[..last]))
    nothing_is_rounded(pull, pulleys[..last], count)
    hundreds_are_kept(earlier, 1, earlier, count - last)
    hundreds_are_kept(strand / 100, pulleys[last], earlier, count - pulleys.size)
    hundreds_are_kept(last_strand(pull, pulleys), 1, earlier, count - pulleys.size)
  }
}
