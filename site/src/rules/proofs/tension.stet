// Two inductions along one rope, which tension.stet applies to each layer of a rig.
part of tension

proof fn nothing_is_lost(pull: Int, pulleys: [Efficiency]) {
  require every efficiency in pulleys { efficiency == 100 }
  claim last_strand(pull, pulleys) == pull
  claim all_strands(pull, pulleys) == pull * (pulleys.size + 1)

  if pulleys.size > 0 { nothing_is_lost(pull, pulleys[..pulleys.size - 1]) }
}

proof fn strands_are_no_tighter(weak: Int, worse: [Efficiency], strong: Int, better: [Efficiency]) {
  require 0 <= weak <= strong and worse.size == better.size
  require every i in 0..worse.size { worse[i] <= better[i] }
  claim last_strand(weak, worse) <= last_strand(strong, better)
  claim all_strands(weak, worse) <= all_strands(strong, better)

  if worse.size > 0 {
    last = worse.size - 1
    strands_are_no_tighter(weak, worse[..last], strong, better[..last])
  }
}
