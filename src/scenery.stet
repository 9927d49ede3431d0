// Each level's sky and skyline. All but the moon and the sun are dark, so that the dance stays easy
// to read. They need 256 colors: with 16 the palette leaves them out, and with none they can't be
// seen, since they're only the backgrounds of cells.
import ./course { Level }
import ./picture { Paint }

pub const night: Paint = 233

// The rows of the crowd, the drum and its sparks, which are dark as night at every level.
const street_rows = 4

// How many rows each of the sky's lower two bands has.
const band_rows = 5

// The moon or the sun stays here, to the left of the lion and above the poles.
const light_column = 20
const light_row = 5

data Scene {
  // From the top down.
  sky: [Paint; 3],
  // This stands on the street, and repeats along it.
  skyline: [Str],
  light: [Str] = [],
}

table paint_of(letter: u8) -> Paint? {
  '#'  => 16
  ':'  => 234
  '='  => 235
  '+'  => 236
  '~'  => 18
  'o'  => 187
  '*'  => 131
  else => none
}

table scene_at(level: Level) -> Scene {
  1 => Scene { sky: [night, night, night], skyline: rooftops }
  2 => Scene { sky: [17, 17, 17], skyline: harbor }
  3 => Scene { sky: [53, 53, 52], skyline: mountains }
  4 => Scene { sky: [234, 235, 236], skyline: pines, light: crescent }
  5 => Scene { sky: [16, 17, 18], skyline: pagoda, light: full_moon }
  6 => Scene { sky: [16, 16, 16], skyline: great_wall, light: crescent }
  7 => Scene { sky: [232, 17, 53], skyline: city }
  8 => Scene { sky: [17, 53, 52], skyline: palace, light: sun }
}

// Returns the background of one cell of a stage that has this many rows.
pub fn paint_at(level: Level, column: Int, row: Int, rows: Int, scroll: Int) -> Paint {
  above_street = rows - street_rows - 1 - row
  if above_street < 0 { return night }

  // The skyline is farther away than the lanterns, so it passes more slowly still.
  Scene { sky, skyline, light } = scene_at(level)
  along = (column - scroll / 6).floor_mod(skyline[0].size)
  paint_in(skyline, along, skyline.size - 1 - above_street)
    else paint_in(light, column - light_column, row - light_row)
    else sky[2 - min(above_street / band_rows, 2)]
}

fn paint_in(sprite: [Str], column: Int, row: Int) -> Paint? {
  line = try sprite.get(row)
  paint_of(try line.get(column))
}

const crescent: [Str] = ["..ooo.", "ooo...", "ooo...", "..ooo."]
const full_moon: [Str] = [".oooooo.", "oooooooo", "oooooooo", ".oooooo."]
const sun: [Str] = [".******.", "********", "********", ".******."]

const rooftops: [Str] = [
  "....========..........................",
  "=..==========..=........======........",
  ".==============....=..==========..=...",
  "...==========.......==============....",
  "...==##==##==.........==========......",
  "...==========.........===####===......",
]

const harbor: [Str] = [
  "............###.............................",
  "......##...#####............................",
  ".....####..######..................##.......",
  ".....####..#######................####......",
  ".##....#.....#......###...........#####.....",
  "..####################.........#....#....#..",
  "~~~~################~~~~~~~~~~~~#########~~~",
  "~~~~~~~~~~~~~~~~~~~~~~~~~~~~~~~~~~~~~~~~~~~~",
]

const mountains: [Str] = [
  "........::::....................................",
  "......::::::::..................................",
  ".....::::::::::.................:::.............",
  "....::::::::::::..............:::::::...........",
  "....::::::::::::.....####....:::::::::..........",
  "...::::::::::::::..########.:::::::::::.........",
  "...::::::::::::::.##########:::::::::::...###...",
  "..:::::::::::::::############:::::::::::#######.",
  ".:::::::::::::::##############:::::::::#########",
  "#:::::::::::::##################::::::##########",
]

const pines: [Str] = [
  "......#.........................",
  ".....###........................",
  "...#######...............#......",
  "....#####...............###.....",
  "..#########.....#.....#######...",
  "...#######.....###.....#####....",
  ".###########..#####..#########..",
  "#############################.##",
]

const pagoda: [Str] = [
  "...........#................................",
  ".......#..###..#............................",
  "........#######.............................",
  ".....#....###....#..........................",
  "......###########...........................",
  "...#.....#####.....#........................",
  "....###############...........#..###..#.....",
  ".#......#######......#.........#######......",
  "..###################...........#...#.......",
  "############################################",
]

const great_wall: [Str] = [
  "....++.++.++..................................",
  "....++++++++..................................",
  "....+++##+++.++.++......................++.++.",
  "++.+++++++++++++++.++.++..........++.++.++++++",
  "++++++++++++++++++++++++.++.++.++.++++++++++++",
  "::::::::::::::::::++++++++++++++++++++++::::::",
  "::::::::::::::::::::::::++++++++++::::::::::::",
  "::::::::::::::::::::::::::::::::::::::::::::::",
]

const city: [Str] = [
  ".............#......................",
  "...........#####....................",
  "...........#+#+#...........#######..",
  ".#######...#####...........#+#+###..",
  ".#+###+#...###+#...........#######..",
  ".#######...#####..#######..###+#+#..",
  ".###+#+#...#+###..#+#+###..#######..",
  ".#######.#######..#######..#+###+#..",
  "##+#+########+#+######+#+###########",
  "####################################",
]

const palace: [Str] = [
  "............#............#........................",
  "............##############........................",
  ".......#..##################..#...................",
  "........######################....................",
  "............##############..............#....#....",
  "...#....######################....#.....######....",
  "....##############################...############.",
  "........######################.........########...",
  "##################################################",
]
