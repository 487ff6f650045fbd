// Why shares add up to 1, despite rounding.
part of floor

proof fn sum_is_bounded(parts: [F64]) {
  require parts.size <= 1 << 48, every part in parts { 0.0 <= part <= 1.0 }
  claim 0.0 <= added(parts) <= 2.0 * F64(parts.size)
  claim every part in parts { part <= added(parts) }

  if parts.size > 0 {
    rest = parts[..parts.size - 1]
    sum_is_bounded(rest)
    sum_grows(added(rest), parts[rest.size], rest.size)
  }
}

proof fn sum_grows(sum: F64, part: F64, count: Int) {
  require 0 <= count <= 1 << 48, 0.0 <= sum <= 2.0 * F64(count), 0.0 <= part <= 1.0
  claim sum <= sum + part and part <= sum + part
  claim sum + part <= 2.0 * F64(count + 1)
}

proof fn is_a_fraction(part: F64, total: F64) {
  require 0.25 <= total <= 1e15, 0.0 <= part <= total
  claim 0.0 <= part / total <= 1.0
}

proof fn parts_add_up(parts: [F64], total: F64) {
  require parts.size <= 1 << 48, every part in parts { 0.0 <= part <= 1.0 }
  require 0.25 <= total <= 1e15, added(parts) <= total
  claim (added(parts.map(it => it / total)) - added(parts) / total).abs() <= F64(parts.size) * 1e-14

  if parts.size > 0 {
    rest = parts[..parts.size - 1]
    sum_is_bounded(rest)
    sum_grows(added(rest), parts[rest.size], rest.size)
    parts_add_up(rest, total)
    prove identical(parts.map(it => it / total)[..rest.size], rest.map(it => it / total))
    one_more_part(
      added(rest.map(it => it / total)),
      added(rest),
      parts[rest.size],
      total,
      rest.size,
    )
  }
}

proof fn one_more_part(shared: F64, sum: F64, part: F64, total: F64, count: Int) {
  require 0 <= count <= 1 << 48, 0.25 <= total <= 1e15, 0.0 <= part <= 1.0
  require 0.0 <= sum <= total, part <= total, sum + part <= total
  require (shared - sum / total).abs() <= F64(count) * 1e-14
  claim (shared + part / total - (sum + part) / total).abs() <= F64(count + 1) * 1e-14

  prove 0.0 <= sum / total <= 1.0
    and 0.0 <= part / total <= 1.0
    and 0.0 <= (sum + part) / total <= 1.0
  prove (sum / total + part / total - (sum + part) / total).abs() <= 2e-15
  prove shared.abs() <= 4.0
}

proof fn whole_is_one(shared: F64, total: F64, count: Int) {
  require 0 <= count <= 1 << 48, 0.25 <= total <= 1e15
  require (shared - total / total).abs() <= F64(count) * 1e-14
  claim (shared - 1.0).abs() <= F64(count) * 1e-14

  prove total / total == 1.0
}
