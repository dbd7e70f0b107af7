// The plants that can be grown, and what the symbols in their rules mean.

// A plant's atoms are instructions for a pen, and each inner list is a branch. A branch starts
// where the pen is, and when it ends the pen is put back as it was.
pub type Symbol =
  | stem         // F: go forward one length.
  | left         // +: turn by the species' angle.
  | right        // -
  | shorten(u8)  // 1 to 9: make the length that many tenths of what it is.
  | bud          // Any other capital: a rule turns it into a branch next season.
  | blossom      // *: the flower on a grafted twig.

pub inline fn symbol_of(atom: u8) -> Symbol? {
  match atom {
    'F' => :stem
    '+' => :left
    '-' => :right
    '1'..='9' => :shorten(atom - '0')
    'A'..='E' | 'G'..='Z' => :bud
    '*' => :blossom
    else => none
  }
}

pub fn symbol(atom: u8) -> Symbol {
  symbol_of(atom) else panic("plants are made only from the symbols in this module")
}

pub fn is_bud(atom: u8) -> Bool { symbol_of(atom) is some(:bud) }

pub const stem: u8 = 'F'
pub const buds: [u8] = "ABCDEGHIJKLMNOPQRSTUVWXYZ".bytes

// Every plant starts as this list.
pub const seed = "A"

// The flowering twigs that are grafted onto stems. They have no stems or buds, so they never grow.
pub const twigs: List<Text> = ["+++*", "---*"]

pub const stalk_length = 0.4  // A blossom's stalk, as a part of the stem that it's grafted onto.

// A bud with several rules picks one at random. Every rule has at least two buds, so a plant at
// least doubles each season, and fills any heap before it's a hundred branches deep.
//
// However long a branch grows, no part of it is further from its start than `reach` times the
// length that the pen had there.
//
// Growing in limbs needs a species to have at most four rules, and as many for each bud. A rule may
// take 24 words and have four buds and four stems, and none of its lists may end with a stem. It
// may have 256 outcomes, where each stem multiplies them by three, and each bud by its choices.
pub table Species | degrees: Int | reach: F64 | rules: Str {
  oak             | 12           | 5.0        | "A=F[++7A][---7A] A=F[+++7A][--7A] A=F[+++6A][8A][---6A]"
  fern            | 10           | 10.0       | "A=F[++++++4A]F[------4A]-8A"
  pine            | 25           | 5.0        | "A=F[++++5B][----5B]8A B=F[++4B][--4B]7B"
  reed            | 12           | 5.0        | "A=F[++5A]F[--5A]+6A A=F[--5A]F[++5A]-6A"
  yarrow          | 22           | 6.0        | "A=F+[[5A]-5A]-F[-F5A]+5A"
}

// Returns the lists that the bud may turn into, as text.
pub fn Species.shoots(self, bud: u8) -> List<Text> {
  prefix = "{Char(bud)}="
  @rules.words().filter_map(rule => rule.strip_prefix(prefix).map(shoot => "{shoot}"))
}

expect Species.pine.shoots('B') == ["F[++4B][--4B]7B"]
expect Species.oak.shoots('A').size == 3 and Species.oak.shoots('B').is_empty()

test "every rule has at least two buds, and each of those has a rule" {
  kind = each(Species.all)
  for shoot in kind.shoots('A') + kind.shoots('B') {
    own = shoot.bytes.filter(byte => byte is not '[' | ']' and symbol(byte) == :bud)
    expect own.size >= 2 and own.all(bud => not kind.shoots(bud).is_empty())
  }
}
