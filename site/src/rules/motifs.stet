// The motifs that come with the page. tiles.stet says what their characters mean.
import json { Json }
import ./tiles { Tile }

pub table Motif | label: Str    | art: Str {
  cloud         | "Cloud"       | cloud_art
  pomegranate   | "Pomegranate" | pomegranate_art
  horns         | "Ram's horns" | horns_art
  diamond       | "Diamond"     | diamond_art
  paisley       | "Paisley"     | paisley_art
  well          | "Well frame"  | well_art
  arrows        | "Arrows"      | arrows_art
  chevrons      | "Chevrons"    | chevrons_art
  serpent       | "Serpent"     | serpent_art
  beads         | "Beads"       | beads_art
  plain         | "Plain"       | plain_art
}

pub Motif is Json

pub fn Motif.tile(self) -> Tile { Tile(@art.lines().map(line => "{line}")) }

const cloud_art = """
  oo**........#........**oo
  oo**........#........**oo
  o**.........#.........**o
  **.........###.........**
  **........##o##........**
  *........##ooo##........*
  ........##ooooo##........
  .......##ooooooo##.......
  ......##oooo#oooo##......
  .....##oooo###oooo##.....
  ....##oooo##*##oooo##....
  ...##oooo##***##oooo##...
  ..##oooo##*****##oooo##..
  .###oooo#***.***#oooo###.
  .##oooo#***...***#oooo##.
  ###oooo#***...***#oooo###
  ##oooo##***...***##oooo##
  ##oooo##***...***##oooo##
  ##oooo##***...***##oooo##
  ##oooo##***...***##oooo##
  ###oooo#***...***#oooo###
  .##oooo#***...***#oooo##.
  .###oooo#***.***#oooo###.
  ..##oooo##*****##oooo##..
  ...##oooo##***##oooo##...
  ....##oooo##*##oooo##....
  .....##oooo###oooo##.....
  ......##oooo#oooo##......
  .......##ooooooo##.......
  ........##ooooo##........
  *........##ooo##........*
  **........##o##........**
  **.........###.........**
  o**.........#.........**o
  oo**........#........**oo
  oo**........#........**oo
  """

const pomegranate_art = """
  .....................
  .......#..#..#.......
  .......##.#.##.......
  ........#####........
  ........#ooo#........
  .......##ooo##.......
  .....###ooooo###.....
  ....##ooooooooo##....
  ...##ooooooooooo##...
  ..##ooooo###ooooo##..
  ..#ooooo##*##ooooo#..
  .##oooo##***##oooo##.
  .##ooo##**.**##ooo##.
  .##ooo#**...**#ooo##.
  .##ooo##**.**##ooo##.
  .##oooo##***##oooo##.
  ..#ooooo##*##ooooo#..
  ..##ooooo###ooooo##..
  ...##ooooooooooo##...
  ....##ooooooooo##....
  .....###ooooo###.....
  .......#######.......
  .**.......#.......**.
  .****.....#.....****.
  ..*****...#...*****..
  ...*****..#..*****...
  .....****.#.****.....
  ........**#**........
  ..........#..........
  .....................
  """

const horns_art = """
  .......................
  ...........*...........
  ..........***..........
  ...####....*....####...
  ..######.......######..
  .##ooo###.....###ooo##.
  .#oo..oo##...##oo..oo#.
  .#o....oo##.##oo....o#.
  .#o.##..o##.##o..##.o#.
  .#o.*#..oo###oo..#*.o#.
  .#oo##...o###o...##oo#.
  ..####...oo#oo...####..
  ...##....oo#oo....##...
  .........oo#oo.........
  ........ooo#ooo........
  .......ooo###ooo.......
  ......ooo##*##ooo......
  .....ooo##***##ooo.....
  ....ooo##*****##ooo....
  .....ooo##***##ooo.....
  ......ooo##*##ooo......
  .......ooo###ooo.......
  ........ooo#ooo........
  .........ooooo.........
  ..........ooo..........
  ...........o...........
  """

const diamond_art = """
  ***..#....#....#..***
  **..#....###....#..**
  *..#....##o##....#..*
  ..#....##ooo##....#..
  .#....##ooooo##....#.
  #....##ooo#ooo##....#
  ....##ooo#.#ooo##....
  ...##ooo#...#ooo##...
  ..##ooo#..*..#ooo##..
  .##ooo#..***..#ooo##.
  ##ooo#..*****..#ooo##
  .##ooo#..***..#ooo##.
  ..##ooo#..*..#ooo##..
  ...##ooo#...#ooo##...
  ....##ooo#.#ooo##....
  #....##ooo#ooo##....#
  .#....##ooooo##....#.
  ..#....##ooo##....#..
  *..#....##o##....#..*
  **..#....###....#..**
  """

const paisley_art = """
  .................
  .......####......
  .....#######.....
  ....###oo.###....
  ...##ooo...##....
  ...#ooo#..##.....
  ..##ooo#.........
  ..#oooo##........
  .##ooooo##.......
  .#ooooooo###.....
  .#oooo#oooo##....
  .#ooo#*#oooo##...
  .#oo#***#oooo##..
  .#oo#****#oooo#..
  .#oo#**.**#ooo##.
  .#oo#**..**#ooo#.
  .#oo#***.**#ooo#.
  .##oo#*****#ooo#.
  ..#ooo#***#ooo##.
  ..##ooo###oooo#..
  ...##oooooooo##..
  ....###oooo###...
  ......######.....
  .................
  """

const well_art = """
  .................
  ....##.....##....
  ....##.....##....
  ..#############..
  ..#############..
  ....##ooooo##....
  ....##o***o##....
  ....##o***o##....
  ....##ooooo##....
  ..#############..
  ..#############..
  ....##.....##....
  ....##.....##....
  .................
  *...............*
  **.............**
  **.............**
  *...............*
  """

const arrows_art = """
  o####.####o
  o####.####o
  o####.####o
  o####.####o
  o.###.###.o
  o..##.##..o
  o...#.#...o
  o.........o
  o....#....o
  o....#....o
  o....#....o
  o....#....o
  o#...#...#o
  o##..#..##o
  o###.#.###o
  o#########o
  """

const chevrons_art = """
  .**...#...**.
  **...###...**
  *...##o##...*
  ...##ooo##...
  ..##ooooo##..
  .##ooo#ooo##.
  ##ooo###ooo##
  #ooo##.##ooo#
  ooo##...##ooo
  oo##..*..##oo
  o##..***..##o
  ##..**.**..##
  #..**...**..#
  ..**.....**..
  """

const serpent_art = """
  **.....#o#.
  *.....#o#..
  .....#o#...
  ....#o#....
  ...#o#.....
  ..#o#.....*
  .#o#.....**
  ..#o#.....*
  ...#o#.....
  ....#o#....
  .....#o#...
  *.....#o#..
  """

const beads_art = """
  .......
  ...#...
  ..###..
  .##o##.
  ..###..
  ...#...
  .......
  ...*...
  """

const plain_art = "...."
