// What the symbols in a plant mean, and the lists that every species has in common.

// A plant's atoms are instructions for a pen, and each inner list is a branch. A branch starts
// where the pen is, and when it ends the pen is put back as it was.
pub type Symbol =
  | stem         // F: go forward one length.
  | left         // +: turn by the species' angle.
  | right        // -
  | shorten(u8)  // 1 to 9: make the length that many tenths of what it is.
  | bud          // Any other capital: a rule turns it into a branch next season.
  | blossom      // *: a flower on a short stalk. The pen stays where it is.

pub inline fn symbol_of(atom: u8) -> Symbol? {
  match atom {
    'F' => :stem
    '+' => :left
    '-' => :right
    '1'..='9' => :shorten(atom - '0')
    'A'..='E' | 'G'..='Z' => :bud
    '*' => :blossom
    else => none
  }
}

pub fn symbol(atom: u8) -> Symbol {
  symbol_of(atom) else panic("plants are made only from the symbols in this module")
}

pub fn is_bud(atom: u8) -> Bool { symbol_of(atom) is some(:bud) }

pub const stem: u8 = 'F'
pub const buds: [u8] = "ABCDEGHIJKLMNOPQRSTUVWXYZ".bytes

// Every plant starts as this list.
pub const seed = "A"

// The usual twigs, which are grafted onto the stems of any species that has no grafts of its own.
// They have no stems or buds, so they never grow.
pub const twigs: List<Text> = ["+++*", "---*"]

pub const stalk_length = 0.4  // A blossom's stalk, as a part of the pen's length.
