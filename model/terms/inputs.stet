// Says what demand a settlement has at each size.

part of inputs

// The demand that was given. With movers, it's in proportion to size, and a half rounds up.
pub spec fn Settlement.wants(self, size: Int, service: Str, rules: Rules) -> Int {
  given = @demand_for(service)
  if rules.has_movers() { (2 * given * size + @size) / (2 * @size) } else { given }
}
