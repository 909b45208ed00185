// What a resolver does with an answer: how long it keeps its copy, and when it will still use it.
//
// Times are whole seconds from the start of the rehearsal, and are negative before it.

// The upper limit is that of a lifetime in DNS (RFC 2181), which is about 68 years.
pub type Seconds = Int where 0 <= it <= 2_147_483_647

// A position in the scenario's list of addresses.
pub type AddressId = Size

// What a server hands out for a record.
pub data Answer { address: AddressId, lifetime: Seconds }

// How a resolver bends the lifetime that it's told.
pub data Habits {
  min_lifetime: Seconds = 0,
  max_lifetime: Seconds = 2_147_483_647,
  // How long it falls back on a lapsed copy while its queries are dropped.
  serve_stale: Seconds = 0,
}

// Returns how long a copy is used without asking again.
pub fn Habits.fresh_for(self, lifetime: Seconds) -> Seconds {
  claim if @min_lifetime <= lifetime <= @max_lifetime { result == lifetime }
  claim if lifetime < @min_lifetime { result == @min_lifetime }
  claim if @min_lifetime <= @max_lifetime < lifetime { result == @max_lifetime }

  max(@min_lifetime, min(lifetime, @max_lifetime))
}

// Returns the longest that a copy can last, which is when every query to replace it is dropped.
pub fn Habits.usable_for(self, lifetime: Seconds) -> Int { @fresh_for(lifetime) + @serve_stale }

// An answer in a resolver's cache. Its times are fixed when it's handed out, and nothing can change
// them, so a later change of lifetime can't reach it.
pub type CachedCopy {
  pub readonly address: AddressId,
  pub readonly stale_at: Int,
  pub readonly expires_at: Int,
}

pub fn CachedCopy.new(answer: Answer, habits: Habits, now: Int) -> CachedCopy {
  claim result.address == answer.address
  claim result.stale_at == now + habits.fresh_for(answer.lifetime)
  claim result.expires_at == result.stale_at + habits.serve_stale

  CachedCopy {
    address: answer.address,
    stale_at: now + habits.fresh_for(answer.lifetime),
    expires_at: now + habits.usable_for(answer.lifetime),
  }
}

pub fn CachedCopy.is_fresh(self, now: Int) -> Bool { now < @stale_at }

pub fn CachedCopy.is_usable(self, now: Int) -> Bool { now < @expires_at }
