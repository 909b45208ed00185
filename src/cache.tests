fn cached_at_100(lifetime: Seconds, habits: Habits) -> CachedCopy {
  CachedCopy(Answer { address: 0, lifetime }, habits, 100)
}

test "a copy lasts for exactly its lifetime" {
  cached = cached_at_100(60, Habits {})
  expect cached.is_fresh(159) and cached.is_usable(159)
  expect not cached.is_fresh(160) and not cached.is_usable(160)
}

test "a copy with no lifetime is never used again" {
  expect not cached_at_100(0, Habits {}).is_usable(100)
}

test "a resolver stretches a short lifetime, and cuts a long one" {
  habits = Habits { min_lifetime: 30, max_lifetime: 90 }
  expect cached_at_100(5, habits).stale_at == 130
  expect cached_at_100(60, habits).stale_at == 160
  expect cached_at_100(500, habits).stale_at == 190
}

test "a stale copy is a fallback until it expires" {
  cached = cached_at_100(60, Habits { serve_stale: 10 })
  expect not cached.is_fresh(160) and cached.is_usable(169)
  expect not cached.is_usable(170)
}
