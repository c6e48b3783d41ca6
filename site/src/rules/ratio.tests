expect Ratio(6, 4).label() == "3:2"
expect Ratio(3, 9).label() == "1:3"
expect Ratio(7, 7).label() == "1:1"
expect Ratio(8, 9).label() == "8:9"

test "no smaller numbers name the same rhythm" {
  (partner, home) = (each(1..=9), each(1..=9))
  ratio = Ratio(partner, home)
  for smaller in 1..ratio.home { expect smaller * partner % home != 0 }
}
