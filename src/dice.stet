// Picks the stems to graft, many at a time. The picks are exactly those of a `random.Rng` that's
// asked for `chance` at each stem, and then for `below(2)` if that was true. But the draws are made
// ahead, in vector lanes on all cores, and a walk can start from any stem's.
import random { Rng }

// A stem's pick is this, or else one more than its twig's number.
pub const no_twig: u8 = 0

const lanes = 8
const lane_doublings = 12
const lane_draws = 1 << lane_doublings
const lane_groups = lane_draws / 64
const block_groups = lanes * lane_groups

// What matters of 64 draws in a row, with a bit for each.
type Group {
  hits: u64,   // Whether `chance` would be true.
  twigs: u64,  // What `below(2)` would be.
}

// The number of a draw, among those that the dice are holding.
pub type Position = Size

pub type Dice {
  state: State,  // The generator, after the last draw that's held.
  chance: F64,
  groups: List<Group> = [],
  pub readonly next: Position = 0,  // The draw for the first stem that hasn't been dealt.
}

pub fn Dice.new(rng: Rng, chance: F64) -> Dice {
  require 0.0 <= chance <= 1.0

  (a, b, c, d) = rng.stand_in()
  Dice { state: [a, b, c, d], chance }
}

// Forgets the draws that were dealt, and makes about enough for this many more stems.
pub fn Dice.prepare(edit self, stems: Size) {
  @groups.remove_range(0, @next / 64)
  @next %= 64
  expected = (F64(stems) * (1.0 + @chance)).to_int() else panic("a heap holds few enough stems")
  @draw_past(@next + expected)
}

// Sets aside the draws for the next `stems` stems, and returns where they start.
pub simd fn Dice.deal(edit self, stems: Size) -> Position {
  first = @next
  var at = first, left = stems
  while left > 0 {
    @draw_past(at)

    // Each hit takes the next draw for its twig, so in a run of hits only every other one is a
    // stem's. The subtraction carries along each run, as in a JSON parser's search for escapes.
    span = min(left, 63)
    hits = @hits_from(at) & ((u64(1) << span) - 1)
    for_twigs = (((hits << 1) | odd_bits) -% hits) ^ odd_bits ^ hits
    ends_in_hit = Int((for_twigs >> span) & 1)
    left -= span + ends_in_hit - for_twigs.count_ones()
    at += span + ends_in_hit
  }

  @draw_past(at)
  @next = at
  first
}

const odd_bits: u64 = 0xaaaa_aaaa_aaaa_aaaa

// Writes the picks for the stems that were dealt from `first` into `picks`, which is all `no_twig`.
pub simd fn Dice.read_picks(self, first: Position, edit picks: [u8]) {
  var at = first, stem = 0
  while stem < picks.size {
    // Within this window, a hit's twig is the next bit.
    var hits = @hits_from(at) & (u64.max_value() >> 1), end = 63, hit_count = 0
    twigs = @twigs_from(at) >> 1
    while hits != 0 {
      draw = hits.trailing_zeros()
      if stem + draw - hit_count >= picks.size { return }
      picks[stem + draw - hit_count] = 1 + u8((twigs >> draw) & 1)
      hits &= ~(u64(3) << draw)
      hit_count += 1
      end = max(end, draw + 2)
    }

    at += end
    stem += end - hit_count
  }
}

inline fn Dice.hits_from(self, at: Position) -> u64 {
  (@groups[at / 64].hits >> (at % 64)) | (@groups[at / 64 + 1].hits <<% 1 <<% (63 - at % 64))
}

inline fn Dice.twigs_from(self, at: Position) -> u64 {
  (@groups[at / 64].twigs >> (at % 64)) | (@groups[at / 64 + 1].twigs <<% 1 <<% (63 - at % 64))
}

// Makes sure of the 64 draws from `at`.
inline fn Dice.draw_past(edit self, at: Position) {
  if at / 64 + 2 > @groups.size {
    @draw_blocks((at / 64 + 2 - @groups.size).ceil_div(block_groups))
  }
}

fn Dice.draw_blocks(edit self, count: Size) {
  starts = List.filled_by(count * lanes, _ => replace(edit @state, lane_jump.applied_to(@state)))

  // `chance` is true if a draw's top 53 bits, as a fraction, are below it.
  limit = (@chance * F64(1 << 53)).ceil().to_int() else panic("a chance is from 0 to 1")
  held = @groups.size
  @groups.grow_by(count * block_groups, Group { hits: 0, twigs: 0 })
  @groups[held..].parallel_chunks(block_groups, (first, edit block) => {
    draw_block(starts.chunk(first / block_groups, lanes), u64(limit), edit block)
  })
}

// Runs xoshiro256** in each lane, from that lane's start.
simd fn draw_block(starts: [State], limit: u64, edit block: [Group]) {
  require starts.size == lanes, block.size == block_groups

  var a = [u64(0); lanes], b = [u64(0); lanes], c = [u64(0); lanes], d = [u64(0); lanes]
  for k in 0..lanes {
    (a[k], b[k], c[k], d[k]) = (starts[k][0], starts[k][1], starts[k][2], starts[k][3])
  }

  for group in 0..lane_groups {
    var hits = [u64(0); lanes], twigs = [u64(0); lanes]
    for _ in 0..64 {
      for k in 0..lanes {
        turned = (b[k] +% (b[k] <<% 2)).rotate_left(7)
        draw = turned +% (turned <<% 3)
        hits[k] = (hits[k] >> 1) | (((draw >> 11) -% limit) & top_bit)
        twigs[k] = (twigs[k] >> 1) | (draw & top_bit)
        (a[k], b[k], c[k], d[k]) = advanced(a[k], b[k], c[k], d[k])
      }
    }

    for k in 0..lanes {
      block[k * lane_groups + group] = Group { hits: hits[k], twigs: twigs[k] }
    }
  }
}

const top_bit = u64(1) << 63

type State = [u64; 4]

inline fn advanced(a: u64, b: u64, c: u64, d: u64) -> (u64, u64, u64, u64) {
  (a ^ d ^ b, b ^ c ^ a, c ^ a ^ (b <<% 17), (d ^ b).rotate_left(45))
}

// Skips many draws at once. The generator only shifts and XORs its state, so a later state is the
// XOR of what each of its bits would have led to alone.
type Jump { by_bit: List<State> }

fn Jump.applied_to(self, state: State) -> State {
  var later = [u64(0); 4]
  for bit, effect in @by_bit[..256] {
    mask = 0 -% ((state[bit / 64] >> (bit % 64)) & 1)
    for k in 0..4 { later[k] ^= effect[k] & mask }
  }

  later
}

fn Jump.new(doublings: Size) -> Jump {
  var by_bit = List.filled_by(256, bit => {
    var alone = [u64(0); 4]
    alone[bit / 64] = u64(1) << (bit % 64)
    (a, b, c, d) = advanced(alone[0], alone[1], alone[2], alone[3])
    [a, b, c, d]
  })

  for _ in 0..doublings {
    half = Jump { by_bit }
    by_bit = half.by_bit.map(state => half.applied_to(state))
  }

  Jump { by_bit }
}

const lane_jump = Jump(lane_doublings)
