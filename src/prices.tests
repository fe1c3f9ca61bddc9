// Every step in cost, from the cheapest routine to the most accurate. Cost is proved never to rise
// with the tolerance, so testing both sides of each step settles the cost at every tolerance.
import ./accuracy { Degrees }

// `tightest` is the lowest tolerance that this price meets.
pub data Price { tightest: Degrees, cycles: Int, degree: Int }

pub const all = rows.map(((tightest, cycles, degree)) => Price { tightest, cycles, degree })

const rows: List<(Degrees, Int, Int)> = [
  (450.000000, 1, 0),
  (85.875000, 11, 1),
  (85.820687, 12, 1),
  (85.814250, 16, 1),
  (33.744626, 17, 2),
  (15.636629, 24, 3),
  (15.630101, 30, 3),
  (7.880927, 31, 4),
  (4.178191, 38, 5),
  (2.294687, 45, 6),
  (1.295805, 52, 7),
  (0.758718, 59, 8),
  (0.454337, 66, 9),
  (0.288563, 73, 10),
  (0.197771, 80, 11),
  (0.145375, 87, 12),
  (0.133322, 94, 13),
  (0.130251, 102, 13),
  (0.123078, 118, 13),
  (0.122335, 133, 13),
  (0.120596, 139, 13),
  (0.113108, 147, 12),
  (0.100613, 148, 13),
  (0.097551, 151, 13),
  (0.084166, 154, 13),
  (0.074467, 160, 13),
  (0.074167, 163, 13),
  (0.058061, 173, 14),
  (0.049043, 179, 14),
  (0.048971, 182, 14),
  (0.046496, 186, 15),
  (0.042210, 192, 15),
  (0.036872, 200, 15),
  (0.034874, 205, 16),
  (0.034873, 208, 16),
  (0.025775, 218, 17),
  (0.025735, 229, 17),
  (0.024186, 231, 18),
  (0.024012, 234, 18),
  (0.023499, 244, 19),
  (0.023496, 247, 19),
  (0.023489, 278, 21),
  (0.023474, 296, 23),
  (0.018838, 324, 15),
  (0.018837, 334, 15),
  (0.011469, 346, 16),
  (0.007012, 368, 17),
  (0.007011, 372, 17),
  (0.004304, 390, 18),
  (0.004303, 394, 18),
  (0.002652, 412, 19),
  (0.001645, 434, 20),
  (0.001032, 456, 21),
  (0.001029, 460, 21),
  (0.000658, 478, 22),
  (0.000649, 488, 22),
  (0.000438, 500, 23),
  (0.000432, 504, 23),
  (0.000318, 522, 24),
  (0.000304, 532, 24),
  (0.000248, 544, 25),
  (0.000245, 548, 25),
]

// The loosest tolerance that this price doesn't meet.
pub fn Price.just_missed(self) -> Degrees { @tightest - 0.000001 }
