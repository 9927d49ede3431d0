// The keys that dance, and the keys that rehearse.
import extra/tui { Key }
import ./dancer { Leap }
import ./lion { Half }
import ./rehearsal { Request }

// The index fingers make short leaps, and the middle fingers long ones.
pub table key_for(half: Half, leap: Leap) -> Char {
  :head | :long  => 'd'
  :head | :short => 'f'
  :tail | :short => 'j'
  :tail | :long  => 'k'
}

// Capitals count too, so that Caps Lock doesn't stop the lion.
pub fn move_for(key: Char) -> (Half, Leap)? {
  // These are the keys that README.md gives.
  claim result == match key {
    'd' | 'D' => (Half.head, Leap.long)
    'f' | 'F' => (Half.head, Leap.short)
    'j' | 'J' => (Half.tail, Leap.short)
    'k' | 'K' => (Half.tail, Leap.long)
    else => none
  }

  for half in Half.all {
    for leap in Leap.all {
      if key_for(half, leap) == key.lower_ascii() { return (half, leap) }
    }
  }

  none
}

pub fn request_for(key: Key) -> Request? {
  match key {
    :char(digit) if digit is '1'..='8' => :fresh_course(Int(digit) - Int('0'))
    :char('r' | 'R') => :lost_course
    :char('-') => :change_speed(:slower)
    :char('+' | '=') => :change_speed(:faster)
    :escape => :leave
    else => none
  }
}
