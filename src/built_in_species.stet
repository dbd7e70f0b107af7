// The species that come with the program.
import ./symbols { symbol }

// A bud with several rules picks one at random. Every rule has at least two buds, so a plant at
// least doubles each season, and fills any heap before it's a hundred branches deep.
//
// However long a branch grows, no part of it is further from its start than `reach` times the
// length that the pen had there.
//
// Growing in limbs needs a species to have at most four rules, and as many for each bud. A rule may
// take 24 words and have four buds and four stems, and none of its lists may end with a stem. It
// may have 256 outcomes, where each stem multiplies them by three, and each bud by its choices.
pub table BuiltInSpecies | degrees: Int | reach: F64 | rules: Str {
  oak                    | 12           | 5.0        | "A=F[++7A][---7A] A=F[+++7A][--7A] A=F[+++6A][8A][---6A]"
  fern                   | 10           | 10.0       | "A=F[++++++4A]F[------4A]-8A"
  pine                   | 25           | 5.0        | "A=F[++++5B][----5B]8A B=F[++4B][--4B]7B"
  reed                   | 12           | 5.0        | "A=F[++5A]F[--5A]+6A A=F[--5A]F[++5A]-6A"
  yarrow                 | 22           | 6.0        | "A=F+[[5A]-5A]-F[-F5A]+5A"
}

// Returns the lists that the bud may turn into, as text.
pub fn BuiltInSpecies.shoots(self, bud: u8) -> List<Text> {
  prefix = "{Char(bud)}="
  @rules.words().filter_map(rule => rule.strip_prefix(prefix).map(shoot => "{shoot}"))
}

// Returns the shoots of bud A, and then those of bud B, which are the only buds that it may have.
pub fn BuiltInSpecies.all_shoots(self) -> List<Text> { @shoots('A') + @shoots('B') }

expect BuiltInSpecies.pine.shoots('B') == ["F[++4B][--4B]7B"]
expect BuiltInSpecies.oak.shoots('A').size == 3 and BuiltInSpecies.oak.shoots('B').is_empty()

test "every rule has at least two buds, and each of those has a rule" {
  built_in = each(BuiltInSpecies.all)
  for shoot in built_in.all_shoots() {
    own = shoot.bytes.filter(byte => byte is not '[' | ']' and symbol(byte) == :bud)
    expect own.size >= 2 and own.all(bud => not built_in.shoots(bud).is_empty())
  }
}
