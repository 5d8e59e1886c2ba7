// The seas that the tests share.
import ./sea { Height, Sea, Swell, Tide }

// Its swells crest together every 440 ticks, with a lull between.
pub const two_swells = Sea {
  swells: [Swell { period: 40, height: 800 }, Swell { period: 44, height: 700 }],
  tide: Tide { high: 1200, low: 600 },
}

pub const calm = Sea { ..two_swells, swells: [] }

// Every crest is one meter tall, and the tide stays at this limit.
pub fn even_sea(limit: Height) -> Sea {
  Sea { swells: [Swell { period: 40, height: 1000 }], tide: Tide { high: limit, low: limit } }
}

// Every crest breaks, and takes two baskets.
pub const surf = even_sea(999)
