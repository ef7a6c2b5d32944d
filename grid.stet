// A fixed tile map, and the rules for moving on it.

part proofs/grid

import ./walks

// A destination's number has to fit in the 29 bits that a packed run has for it.
pub const max_tiles = 1 << 29

// The row of a link's start has a ninth move, which leaves 28.
pub const max_linked_tiles = 1 << 28

pub const max_links = 1000
pub const max_link_cost = 1_000_000

// The cost of a tile that can't be entered.
pub const wall: u8 = 0

// x counts from the left and y from the top, both from 0.
pub data Cell { x: Int, y: Int }

Cell is Shown {
  fn text(self) -> Text { "({@x}, {@y})" }
}

// A step costs its direction's length times the cost of the tile that it enters. The straight
// directions come first, so that a four-way map uses just the first four.
pub table Direction | dx: Int | dy: Int | length: Int {
  north             | 0       | -1      | 10
  east              | 1       | 0       | 10
  south             | 0       | 1       | 10
  west              | -1      | 0       | 10
  north_east        | 1       | -1      | 14
  south_east        | 1       | 1       | 14
  south_west        | -1      | 1       | 14
  north_west        | -1      | -1      | 14
}

pub table Movement | direction_count: Int {
  four_way         | 4
  eight_way        | 8
}

// A way from one cell to another in one step, such as stairs, a drop or a teleporter. It only goes
// that way. Its cost is all that the step costs, where a straight step onto plain floor is 10.
pub data Link { start: Cell, end: Cell, cost: Int }

pub table LinkFault | reason: Str {
  start_off_map     | "starts off the map"
  start_in_wall     | "starts in a wall"
  end_off_map       | "ends off the map"
  end_in_wall       | "ends in a wall"
  ends_at_start     | "ends where it starts"
  bad_cost          | "needs a cost from 1 to 1,000,000"
  shared_start      | "starts where an earlier link does"
}

// `index` is the link's position in the list, from 0.
pub data BadLink { index: Size, link: Link, fault: LinkFault }

pub type BadGrid =
  | bad_size
  | wrong_tile_count
  | uneven_line(Int)
  | unknown_tile(Cell)
  | bad_link(BadLink)
  | too_many_links
  | too_large_for_links

BadGrid is Shown {
  fn text(self) -> Text {
    match self {
      :bad_size => "a map needs between 1 and {max_tiles} tiles"
      :wrong_tile_count => "a map needs exactly one cost for each tile"
      :uneven_line(y) => "the line at y = {y} isn't as long as the first"
      :unknown_tile(cell) => "the tile at {cell} isn't '#', '.' or a digit from 1 to 9"
      :bad_link(BadLink { index, link, fault }) => {
        "the link at index {index}, from {link.start} to {link.end}, {fault.reason}"
      }
      :too_many_links => "a map can have at most {max_links} links"
      :too_large_for_links => "a map with links can have at most {max_linked_tiles} tiles"
    }
  }
}

type Side = Int where 1 <= it <= max_tiles

const no_link = u16.max_value()

pub type Grid {
  pub readonly width: Side,
  pub readonly height: Side,
  pub readonly costs: List<u8>,
  pub readonly movement: Movement,

  // These are in the order of their starts' tiles, however they were listed.
  pub readonly links: List<Link> = [],

  // For each tile, the position in `links` of the one that starts there. It's empty if none do.
  link_numbers: List<u16> = [],
} where costs.size == width * height and costs.size <= max_tiles
  claim are_numbered(@width, @height, @costs, @links, @link_numbers)

Grid is Equal

// Takes the cost of each tile, line by line from the top. A cost of 0 is a wall.
pub fn Grid.new(
  width: Int,
  height: Int,
  take costs: List<u8>,
  movement: Movement,
  links: [Link] = [],
) -> Grid fails BadGrid {
  if not (1 <= width <= max_tiles and 1 <= height <= max_tiles) { fail BadGrid.bad_size }
  if width * height > max_tiles { fail BadGrid.bad_size }
  if links.size > 0 and width * height > max_linked_tiles { fail BadGrid.too_large_for_links }
  if costs.size != width * height { fail BadGrid.wrong_tile_count }
  grid = Grid { width, height, costs, movement }
  if links.is_empty() { grid } else { grid.with_links(links) }
}

fn Grid.with_links(take self, links: [Link]) -> Grid fails BadGrid {
  claim succeeds
    == (links.size <= 1000 and every i, link in links {
      walks.is_sound_link(self, link) and every j in 0..i { links[j].start != link.start }
    })

  claim if succeeds {
    result.links.all(link => links.has(link)) and links.all(link => result.links.has(link))
  }

  var link_numbers = List.filled(@costs.size, no_link)
  for index, link in links {
    invariant index <= max_links
      and are_numbered(@width, @height, @costs, links[..index], link_numbers)

    if index == max_links { fail BadGrid.too_many_links }
    if @fault_of(link) is some(fault) { fail BadGrid.bad_link(BadLink { index, link, fault }) }
    tile = link.start.y * @width + link.start.x
    if link_numbers[tile] != no_link {
      fail BadGrid.bad_link(BadLink { index, link, fault: :shared_start })
    }

    link_numbers[tile] = u16(index)
  }

  var sorted = List<Link>()
  spec listed = link_numbers
  for tile in 0..link_numbers.size {
    invariant sorted.size <= max_links
    invariant every done in 0..tile {
      if listed[done] == no_link {
        link_numbers[done] == no_link
      } else {
        link_numbers[done] < sorted.size and sorted[link_numbers[done]] == links[listed[done]]
      }
    }

    invariant every number, link in sorted {
      start = open_tile(@width, @height, @costs, link.start)
      0 <= start < tile
        and listed[start] != no_link
        and link_numbers[start] == number
        and link == links[listed[start]]
    }

    if link_numbers[tile] == no_link { continue }
    if sorted.size == links.size { panic("each link has one start") }
    sorted.push(links[link_numbers[tile]])
    link_numbers[tile] = u16(sorted.size - 1)
  }

  Grid { ..self, links: sorted, link_numbers }
}

// Returns what's wrong with a link, whatever the other links are.
fn Grid.fault_of(self, link: Link) -> LinkFault? {
  start = @tile_at(link.start) else return :start_off_map
  if @costs[start] == wall { return :start_in_wall }
  end = @tile_at(link.end) else return :end_off_map
  if @costs[end] == wall { return :end_in_wall }
  if start == end { return :ends_at_start }
  if 1 <= link.cost <= max_link_cost { none } else { :bad_cost }
}

// Reads a picture in which '#' is a wall, '.' costs 1, and a digit from 1 to 9 costs that much.
pub fn Grid.parse(picture: Str, movement: Movement, links: [Link] = []) -> Grid fails BadGrid {
  lines = picture.lines()
  top = lines.first() else fail BadGrid.bad_size
  var costs = List<u8>()
  for y, line in lines {
    for x, symbol in line.bytes {
      costs.push(symbol_cost(symbol) else fail BadGrid.unknown_tile(Cell { x, y }))
    }

    if line.size != top.size { fail BadGrid.uneven_line(y) }
  }

  Grid.new(top.size, lines.size, costs, movement, links)
}

fn symbol_cost(symbol: u8) -> u8? {
  match symbol {
    '#' => wall
    '.' => 1
    '1'..='9' => symbol - '0'
    else => none
  }
}

// Returns the cell's index in `costs`, or none if it's off the map.
pub fn Grid.tile_at(self, cell: Cell) -> Size? {
  if 0 <= cell.x < @width and 0 <= cell.y < @height { cell.y * @width + cell.x } else { none }
}

// The same, for a cell that's known to be on the map.
internal inline fn Grid.tile_of(self, cell: Cell) -> Size {
  @tile_at(cell) else panic("the cell is on the map")
}

// Returns the cell whose index in `costs` is `tile`.
pub fn Grid.cell_at(self, tile: Size) -> Cell {
  require tile < @costs.size
  claim @tile_at(result) == tile

  Cell { x: tile % @width, y: tile / @width }
}

// Whether the cell is on the map, and isn't a wall.
pub fn Grid.is_open(self, cell: Cell) -> Bool {
  @tile_at(cell) is some(tile) and @costs[tile] != wall
}

// Returns the link that starts at a cell, if there is one.
pub fn Grid.link_at(self, cell: Cell) -> Link? {
  claim result == walks.link_from(self, cell)

  tile = try @tile_at(cell)
  @links[try @link_number(tile)]
}

// Returns the position in `links` of the one that starts at a tile.
pub inline fn Grid.link_number(self, tile: Size) -> Size? {
  claim if result is some(number) { number < @links.size }
  claim if tile < @costs.size {
    walks.link_from(self, @cell_at(tile))
      == if result is some(number) { @links[number] } else { none }
  }

  number = try @link_numbers.get(tile)
  if number == no_link { none } else { number }
}

// Returns the cost of one step, or none if the step isn't allowed.
pub fn Grid.step_cost(self, from: Cell, direction: Direction) -> Int? {
  claim (result is not none) == walks.is_allowed(self, from, direction)
  claim if result is some(cost) {
    cost == walks.cost_of_step(self, from, from.moved(direction))
  }

  // No allowed step touches a wall or leaves the map, even at a corner.
  claim if result is not none {
    every x in [from.x, from.x + direction.dx] {
      every y in [from.y, from.y + direction.dy] {
        0 <= x < @width and 0 <= y < @height and @costs[y * @width + x] != 0
      }
    }
  }

  // No step is free, or a cheapest route could go in circles.
  claim if result is some(cost) { cost > 0 }

  if Int(direction) >= @movement.direction_count or not @is_open(from) { return none }
  to = from.moved(direction)

  // A diagonal step passes between these two cells. For a straight one, they're its own two ends.
  is_clear = @is_open(Cell { x: to.x, y: from.y }) and @is_open(Cell { x: from.x, y: to.y })
  if not is_clear or not @is_open(to) { return none }
  direction.length * Int(@costs[to.y * @width + to.x])
}

// Returns the next cell in a direction, whether or not it's open.
pub fn Cell.moved(self, direction: Direction) -> Cell {
  Cell { x: @x + direction.dx, y: @y + direction.dy }
}
