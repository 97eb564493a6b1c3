// Decides when background cleanup should start and how much producers must help, so that each
// cycle finishes before space runs out.

pub module

// Tasks may share a pacer, and a panic in a shared value ends the whole program.
must only panic explicitly

import ./parts/units

pub type Space = units.Space

pub data Settings {
  // The hard limit on the space in use.
  limit: Space,
  // The space that's in use already.
  used: Space = 0,
}

// There wasn't room under the hard limit.
pub data OverLimit { wanted: Space, room: Space }

OverLimit is Shown {
  fn text(self) -> Text {
    "wanted {@wanted} of space, but the limit leaves room for {@room}"
  }
}

// A report that can't be true. It's rejected, and changes nothing.
pub type BadReport = freed_more_than_used

BadReport is Shown {
  fn text(self) -> Text {
    match self {
      :freed_more_than_used => "more space was freed than was in use"
    }
  }
}

pub port type Pacer { pub readonly limit: Space, pub readonly used: Space }
  claim @used <= @limit

// Fails if more than the limit is in use already.
pub fn Pacer.new(settings: Settings) -> Pacer fails OverLimit {
  claim fails == (settings.used > settings.limit)
  claim if succeeds {
    result.limit == settings.limit and result.used == settings.used
  }

  Settings { limit, used } = settings
  if used > limit { fail OverLimit { wanted: used, room: limit } }
  Pacer { limit, used }
}

// The most that can be consumed now.
pub fn Pacer.room(self) -> Space { @limit - @used }

// Asks for space. Call it before taking the space, since it may be refused.
pub fn Pacer.consume(edit self, amount: Space) fails OverLimit {
  claim fails == (old @used + amount > @limit)
  claim @used == if succeeds { old @used + amount } else { old @used }

  if amount > @room() { fail OverLimit { wanted: amount, room: @room() } }
  @used += amount
}

// Reports space that has been freed.
pub fn Pacer.release(edit self, freed: Space) fails BadReport {
  claim fails == (freed > old @used)
  claim @used == if succeeds { old @used - freed } else { old @used }
  claim identical(self, Pacer { ..old self, used: @used })

  if freed > @used { fail :freed_more_than_used }
  @used -= freed
}
