import ./layout { drawn, move_of }

test "a reel is misplaced until it moves, unless its slot is planned for its part" {
  var reels = Reels(drawn("AABA", spare: "A"), drawn("BA..A"))
  expect reels.feeders_with("A") == [:slot(1), :slot(4)] and reels.feeders_with("C").is_empty()
  expect reels.surplus("A") == 2 and reels.surplus("B") == 0

  reels.make(move_of("A 1 holding"))
  expect reels.feeders_with("A") == [:slot(4)] and reels.surplus("A") == 1
}

fn strands_a(layout: Layout, planned: Str, slot: Int) -> Bool {
  Reels(layout, drawn(planned)).would_strand("A", :slot(slot))
}

// Taking A off slot 1 leaves the other to trade places with B.
expect strands_a(drawn("AAB"), ".BA", 1) and not strands_a(drawn("AAB"), ".BA", 2)

// A part's last reel strands nothing, and nor does one whose cycle has a loose end.
expect not strands_a(drawn("AB"), "BA", 1)
expect not strands_a(drawn("AAB"), ".BAB", 1)
expect not strands_a(drawn("AAB", spare: "B"), ".BAB", 1)
expect not strands_a(drawn("AAB.B"), ".BAB", 1)
