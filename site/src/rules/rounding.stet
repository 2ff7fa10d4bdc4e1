// Divides to the nearest whole number. A half goes away from zero, so that water running upstream
// is rounded just as water running downstream is.
pub fn divide_rounded(amount: Int, divisor: Int) -> Int {
  require divisor > 0
  claim 2 * (result * divisor - amount).abs() <= divisor
  claim if amount >= 0 { result >= 0 }
  claim if amount <= 0 { result <= 0 }

  size = (2 * amount.abs() + divisor) / (2 * divisor)
  if amount < 0 { -size } else { size }
}

expect divide_rounded(14, 10) == 1 and divide_rounded(15, 10) == 2
expect divide_rounded(-14, 10) == -1 and divide_rounded(-15, 10) == -2
