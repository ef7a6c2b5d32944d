import system { FakeLog, FakeStdout }

const expected = """
  The troll is walled in, and stays where it is.
  The rat catches the player in 23 steps.
  The goblin catches the player in 24 steps.
  ############################
  #g*......#..*****...#..t...#
  #..*.....#.*9999.*..#......#
  #...*******.9999..*.########
  #........#..9999...****....#
  #####.####..9999***.#..*...#
  #.r*************....#...*@.#
  ############################
  """

test "the monsters go around the water, and the walled-in one never moves" {
  var stdout = FakeStdout.new()
  code = with Console = edit stdout, Log = FakeLog.new() { main() }
  expect code == 0
  expect stdout.out.utf8_lossy() == "{expected}\n"
}
