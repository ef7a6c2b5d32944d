// Matrices of route costs, and the one product that most of a build is made of.
//
// A matrix has a row for each place that routes end, and a lane for each place that they start.

import cpu/simd512

// Rows are padded to whole blocks, which are what vector code works on.
pub const block_size = 32

// A region's costs are kept in the narrowest type that suits it. `plus` stops at `no_route`, so
// that a missing route stays missing. `minus` wraps, and is only for comparing differences.
pub trait Cost: Plain + Ordered {
  no_route() -> Self
  of_int(n: Int) -> Self
  plus(self, other: Self) -> Self
  minus(self, other: Self) -> Self
  low_bits(self) -> u16
  widened(self) -> u64
}

u16 is Cost {
  inline fn no_route() -> u16 { u16.max_value() }
  inline fn of_int(n: Int) -> u16 { u16(n) }
  inline fn plus(self, other: u16) -> u16 { @saturating_add(other) }
  inline fn minus(self, other: u16) -> u16 { self -% other }
  inline fn low_bits(self) -> u16 { self }
  inline fn widened(self) -> u64 { self }
}

u32 is Cost {
  inline fn no_route() -> u32 { u32.max_value() }
  inline fn of_int(n: Int) -> u32 { u32(n) }
  inline fn plus(self, other: u32) -> u32 { @saturating_add(other) }
  inline fn minus(self, other: u32) -> u32 { self -% other }
  inline fn low_bits(self) -> u16 { u16.wrap(self) }
  inline fn widened(self) -> u64 { self }
}

u64 is Cost {
  inline fn no_route() -> u64 { u64.max_value() }
  inline fn of_int(n: Int) -> u64 { u64(n) }
  inline fn plus(self, other: u64) -> u64 { @saturating_add(other) }
  inline fn minus(self, other: u64) -> u64 { self -% other }
  inline fn low_bits(self) -> u16 { u16.wrap(self) }
  inline fn widened(self) -> u64 { self }
}

// Each row has `stride` items, which are its lanes and then some padding.
pub data Matrix<T> { stride: Size, items: List<T> }

// Returns a matrix with no routes in it.
pub simd fn Matrix.new<T: Cost>(row_count: Size, lane_count: Size) -> Matrix<T> {
  stride = lane_count.round_up(block_size)
  simd512.enable()
  Matrix { stride, items: List.filled(row_count * stride, T.no_route()) }
}

pub inline fn Matrix.at(self, row: Size, lane: Size) -> edit T { @items[row * @stride + lane] }

pub inline fn Matrix.row(self, row: Size) -> edit [T] { @items[row * @stride..][..@stride] }

pub inline fn Matrix.rows(self, start: Size, end: Size) -> edit [T] {
  @items[start * @stride..end * @stride]
}

pub inline fn cheaper<T: Cost>(a: T, b: T) -> T {
  if a < b { a } else { b }
}

pub inline fn load_block<T: Plain>(items: [T], at: Size) -> [T; block_size] {
  from = items[at..at + block_size]
  var block = [from[0]; block_size]
  for k in 0..block_size { block[k] = from[k] }
  block
}

pub inline fn store_block<T: Plain>(edit items: [T], at: Size, block: [T; block_size]) {
  edit to = items[at..at + block_size]
  for k in 0..block_size { to[k] = block[k] }
}

// Offers `row` the routes of `via`, each with one more leg that costs `leg`.
pub inline fn offer<T: Cost>(edit row: [T], via: [T], leg: T) {
  for at in 0..row.size by block_size {
    var best = load_block(row, at)
    before = load_block(via, at)
    for k in 0..block_size { best[k] = cheaper(best[k], before[k].plus(leg)) }
    store_block(edit row, at, best)
  }
}

// The last legs of some routes. The leg from stop j to end i costs items[i * stride + j].
pub data Legs<T> { items: [T], stride: Size }

// Returns the legs whose first end is `row`, and whose first stop is `lane`.
pub inline fn Matrix.legs(self, row: Size, lane: Size) -> Legs<T> {
  Legs { items: @items[row * @stride + lane..], stride: @stride }
}

// Offers each row of `ends` the routes that go to each row of `stops`, and then take one of the
// `legs`. The rows of both have the same stride.
pub simd fn offer_all<T: Cost>(edit ends: [T], stops: [T], stride: Size, legs: Legs<T>) {
  if stride == 0 { return }
  (end_count, stop_count) = (ends.size / stride, stops.size / stride)
  var end: Size = 0
  while end + 4 <= end_count {
    legs_0 = legs.items[end * legs.stride..][..stop_count]
    legs_1 = legs.items[(end + 1) * legs.stride..][..stop_count]
    legs_2 = legs.items[(end + 2) * legs.stride..][..stop_count]
    legs_3 = legs.items[(end + 3) * legs.stride..][..stop_count]

    edit four = ends[end * stride..(end + 4) * stride]
    var column: Size = 0
    while column + 2 * block_size <= stride {
      offer_tile<T, 2>(edit four, stops, stride, column, legs_0, legs_1, legs_2, legs_3)
      column += 2 * block_size
    }

    if column < stride {
      offer_tile<T, 1>(edit four, stops, stride, column, legs_0, legs_1, legs_2, legs_3)
    }

    end += 4
  }

  for last in end..end_count {
    last_legs = legs.items[last * legs.stride..][..stop_count]
    for column in 0..stride by block_size {
      var best = load_block(ends, last * stride + column), at = column
      for leg in last_legs {
        via = load_block(stops, at)
        for k in 0..block_size { best[k] = cheaper(best[k], via[k].plus(leg)) }
        at += stride
      }

      store_block(edit ends, last * stride + column, best)
    }
  }
}

// Does n blocks of each of four ends, which stay in registers while all the stops go by.
inline fn offer_tile<T: Cost, n>(
  edit ends: [T],
  stops: [T],
  stride: Size,
  column: Size,
  legs_0: [T],
  legs_1: [T],
  legs_2: [T],
  legs_3: [T],
) {
  var best = [[T.no_route(); block_size]; 4 * n], at = column
  for i in 0..4 * n {
    best[i] = load_block(ends, i / n * stride + column + i % n * block_size)
  }

  for stop in 0..legs_0.size {
    via = stops[at..at + n * block_size]
    leg = [legs_0[stop], legs_1[stop], legs_2[stop], legs_3[stop]]
    for j in 0..n {
      before = load_block(via, j * block_size)
      for i in 0..4 {
        for k in 0..block_size {
          best[i * n + j][k] = cheaper(best[i * n + j][k], before[k].plus(leg[i]))
        }
      }
    }

    at += stride
  }

  for i in 0..4 * n {
    store_block(edit ends, i / n * stride + column + i % n * block_size, best[i])
  }
}
