// Paints what's around the poles: lanterns, the crowd and the drum.
import ./costume { arch, pixels }
import ./crowd { Crowd, beat_window_ticks, max_multiplier }
import ./dancer { ticks_per_beat }
import ./picture { Paint, Picture }

const lantern_spacing = 22
const spectator_spacing = 6
const spark: Paint = 227

// The lanterns are far away, so they pass slowly, and they're dim so as not to hide the lion.
pub fn paint_lanterns(edit picture: Picture, scroll: Int) {
  for x in 0..picture.width + 2 {
    along = (x - scroll / 4).floor_mod(lantern_spacing)
    y = pixels(2.0 * arch(F64(along) / F64(lantern_spacing)))
    picture.dot(x, y, 235)
    if along == lantern_spacing / 2 + 2 {
      picture.stamp(x - 4, y + 1, ["..o..", ".rRr.", ".rRr.", "..o.."], paint_of)
    }
  }
}

// More spectators throw up their arms as the multiplier grows, and all of them do for the lettuce.
pub fn paint_crowd(edit picture: Picture, scroll: Int, tick: Size, crowd: Crowd, has_won: Bool) {
  for x in -spectator_spacing..picture.width {
    if (x - scroll).floor_mod(spectator_spacing) != 0 { continue }
    person = (x - scroll) / spectator_spacing
    reserve = (person * 3).floor_mod(max_multiplier)
    is_cheering = has_won or (crowd.streak > 0 and reserve < crowd.multiplier())
    is_jumping = is_cheering and tick % ticks_per_beat < ticks_per_beat / 2
    top = picture.height - 4 - person.floor_mod(2) - if is_jumping { 1 } else { 0 }
    shirt = shirts[person.floor_mod(shirts.size)]
    picture.stamp(x, top, spectator(is_cheering), letter => {
      if letter == 'S' { shirt } else { paint_of(letter) }
    })
  }
}

const shirts: [Paint] = [23, 53, 58, 24, 52, 238, 22]

table spectator(is_cheering: Bool) -> [Str; 6] {
  false => [".....", "..f..", ".SSS.", ".SSS.", ".SSS.", ".SSS."]
  true  => ["F...F", "S.F.S", ".SSS.", ".SSS.", ".SSS.", ".SSS."]
}

table drum(is_struck: Bool) -> [Str; 7] {
  false => [
    ".............",
    "...hhhhhhh...",
    "..hhhhhhhhh..",
    "..RoRoRoRoR..",
    "..RRRRRRRRR..",
    "..rRRRRRRRr..",
    "...rrrrrrr...",
  ]
  true  => [
    "..HHHHHHHHH..",
    ".HHHHHHHHHHH.",
    ".BYBYBYBYBYB.",
    "BBBBBBBBBBBBB",
    "BBBBBBBBBBBBB",
    ".BBBBBBBBBBB.",
    "..BBBBBBBBB..",
  ]
}

table paint_of(letter: u8) -> Paint? {
  'r'  => 52
  'R'  => 88
  'B'  => 196
  'o'  => 94
  'Y'  => 220
  'h'  => 180
  'H'  => 231
  'f'  => 95
  'F'  => 180
  else => none
}

// The drum swells on each beat, for as long as a landing would still be on it. Two sparks close in
// on it at a steady speed and meet it on the beat, so that the player can see it coming.
pub fn paint_drum(edit picture: Picture, tick: Size) {
  middle = picture.width / 2
  top = picture.height - 7
  since_beat = tick % ticks_per_beat
  picture.stamp(middle - 6, top, drum(is_struck: since_beat <= beat_window_ticks), paint_of)

  distance = 5 + (ticks_per_beat - since_beat) / 5
  for x in [middle - distance - 1, middle + distance] { picture.fill(x, top - 1, 2, 2, spark) }
}
