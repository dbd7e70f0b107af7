test "a file's species come in order, each with its own lines" {
  file = """
    # A climber.
    species vine 22.5
    A=F[+8B]9A
    B=F*
    graft [-6A]
    A=B

      species cane 0
      graft F
      A=F
    """
  expect parse(file) == [
    Definition {
      name: "vine",
      degrees: 22.5,
      rules: [
        Rule { bud: 'A', list: "F[+8B]9A" },
        Rule { bud: 'B', list: "F*" },
        Rule { bud: 'A', list: "B" },
      ],
      grafts: ["[-6A]"],
    },
    Definition { name: "cane", degrees: 0.0, rules: [Rule { bud: 'A', list: "F" }], grafts: ["F"] },
  ]
}

test "white space, comments and a byte order mark change nothing" {
  file = concat(["\u{feff}\tspecies \t ivy  30 \r\n \r\n  # caf", [0xe9], "\r\n\u{b}A=F\u{a0}\r"])
  expect parse(file) == parse("species ivy 30\nA=F")
}

const mark = "\u{feff}"

// Between them, these make right files and wrong ones.
table Line | text: Str {
  ivy      | "species ivy 30"
  seed     | "A=F[+A]"
  moss     | "  species moss 1.5\r"
  graft    | "graft [+*] "
  comment  | " # A=B"
  blank    | ""
  no_rule  | "A=B"
  unknown  | "FA"
}

type Marks = Int where 0 <= it <= 3

test "byte order marks at the start of any line change nothing" (lines: List<(Marks, Line)>) {
  var plain = "species cane 0\nA=F", marked = "{mark.repeat(each(0..=2))}{plain}"
  for (marks, line) in lines {
    plain.add("\n{line.text}")
    marked.add("\n{mark.repeat(marks)}{line.text}")
  }

  expect blame(marked) == blame(plain)
  if blame(plain) is none { expect parse(marked) == parse(plain) }
}

test "a byte order mark after a line's start is refused, unless it's in a comment" {
  text = each(Line.all).text
  for at in 1..=text.size {
    (head, tail) = (text[..at], text[at..])
    blamed = blame("species cane 0\nA=F\n{head}{mark}{tail}")
    expect blamed.map(((line, _)) => line) == if head.has('#') { none } else { 3 }
  }
}

test "a file needs a species" { expect parse(each("", "\n \n", "# A=F")) fails NoSpecies {} }

fn blame(file: Str) -> (Int, Problem)? {
  _ = parse(file) catch WrongLine { line, problem } { return (line, problem) }
  none
}

// Returns what's wrong with the third line of a file that's otherwise right.
fn problem_of(line: Str) -> Problem? {
  (number, problem) = try blame("species ivy 30\nA=F\n{line}\nA=F\nZ=F")
  expect number == 3
  problem
}

test problem_of {
  "species moss 0"                        => none
  "species moss 0180.000"                 => none
  "species moss 179.99999999999999999999" => none
  "species graft 1"                       => none
  "species moss 180.00000000000000000001" => :bad_angle
  "species moss 181"                      => :bad_angle
  "species moss 99999999999999999999"     => :bad_angle
  "species moss -0"                       => :bad_angle
  "species moss +1"                       => :bad_angle
  "species moss .5"                       => :bad_angle
  "species moss 5."                       => :bad_angle
  "species moss 1.2.3"                    => :bad_angle
  "species moss 1e1"                      => :bad_angle
  "species moss"                          => :bad_species
  "species moss 1 # low"                  => :bad_species
  "species Moss 1"                        => :bad_name
  "species mousse2 1"                     => :bad_name
  "species hêtre 1"                       => :bad_name
  "species yarrow 1"                      => :built_in_name
  "species ivy 1"                         => :repeated_name
  "Species moss 1"                        => :unknown_line
  "FA"                                    => :unknown_line
  "Q=[[+-*19]Z]F"                         => none
  "F=A"                                   => :bad_bud
  "a=F"                                   => :bad_bud
  "AA=F"                                  => :bad_bud
  "=F"                                    => :bad_bud
  "A =F"                                  => :bad_bud
  "A= F"                                  => :unknown_symbol
  "A=F0"                                  => :unknown_symbol
  "A=F=F"                                 => :unknown_symbol
  "A=F#"                                  => :unknown_symbol
  "A=F\rF"                                => :unknown_symbol
  "A="                                    => :empty_list
  "A=F[[]]"                               => :empty_list
  "A=F[+A"                                => :unmatched_bracket
  "A=F]F[F"                               => :unmatched_bracket
  "A=FB"                                  => :no_rule('B')
  "Q=C"                                   => :no_rule('C')
  "graft 7"                               => none
  "graft Z"                               => none
  "graft [[F][F]]"                        => none
  "graft"                                 => :bad_graft
  "graft FF"                              => :bad_graft
  "graft F F"                             => :bad_graft
  "graft [F][F]"                          => :bad_graft
  "graft [F]F"                            => :bad_graft
  "graft []"                              => :empty_list
  "graft ["                               => :unmatched_bracket
  "graft é"                               => :unknown_symbol
  "graft B"                               => :no_rule('B')
  "graft[F]"                              => :unknown_line
}

test blame {
  "# First.\nA=F\nspecies ivy 30\nA=["              => (2, :before_species)
  "graft F"                                         => (1, :before_species)
  "\nspecies ivy 30\nB=C"                           => (2, :no_rule('A'))
  "species ivy 30\nA=Z\nA=C\nA=Z"                   => (2, :no_rule('Z'))
  "species ivy 30\nA=B\nspecies moss 1\nA=F\nB=F"   => (2, :no_rule('B'))
  "species ivy 30\nA=B\nB=F\nspecies moss 1\nA=B"   => (5, :no_rule('B'))
  "species ivy 30\nA=C\nspecies moss 1\nA=F\nA=F[]" => (5, :empty_list)
}
