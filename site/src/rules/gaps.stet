// The water between one count and the next. The strips cover it, but nothing was measured there.

pub data Gap { from: Int, to: Int }

pub fn Gap.width(self) -> Int { @to - @from }

pub fn widest(gaps: [Gap]) -> Gap? {
  claim (result is none) == gaps.is_empty()

  // In a tie, it's the one that's listed first.
  claim if result is some(gap) {
    any i in 0..gaps.size {
      gaps[i] == gap
        and (every other in gaps { other.to - other.from <= gap.to - gap.from })
        and every earlier in gaps[..i] { earlier.to - earlier.from < gap.to - gap.from }
    }
  }

  gaps.max_by(gap => gap.width())
}
