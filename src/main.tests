// These tests run the real main, and the real Python, on a simulated machine.
import glue
import server/scenarios { CommandResult, run_command, start_command }
import ./normalizer { Normalizer }

// Ade's keyboard precomposes, and Bisi's types the marks separately, with the tone first.
const ade = "gbogbo\n\u{1ecd}k\u{1ecd}\u{301}\nil\u{e9}\n"

const bisi =
  "\u{feff}ile\u{301}\r\n\r\no\u{323}ko\u{301}\u{323}\r\no\u{323}ko\u{300}\u{323}\r\ngu\u{300}n"

// Each file's name and contents.
type Files = List<(Str, [u8])>

fn with_tool(files: [(Str, [u8])] = [], scene: fn()) {
  scenarios.run(main, autostart: false, files: files, scene)
}

// ---- Merging and ordering headwords ----

test "lists from different keyboards become one, whichever comes first" with scenarios {
  with_tool([("ade", ade), ("bisi", bisi)], () => {
    expect run_command(each("sort ade bisi", "sort bisi ade")) == CommandResult {
      stdout: "gùn\ngbogbo\nilé\nọkọ̀\nọkọ́\n",
      stderr: "7 read: 5 listed, 2 merged, 0 set aside\n",
    }
  })
}

test "letters come first, and hyphens, spaces, capitals and macrons break ties" with scenarios {
  input =
    "gba\nilé-ìwé\nIléìwé\nṣá\nn̄kọ\ngùn\nilé ìwé\nNkọ\ng-ba\nsùn\niléìwé\nnkọ\ns\u{329}a\u{301}\n"
  with_tool(() => {
    expect run_command("sort", input: input) == CommandResult {
      stdout: "g-ba\ngùn\ngba\niléìwé\nIléìwé\nilé ìwé\nilé-ìwé\nnkọ\nn̄kọ\nNkọ\nsùn\nṣá\n",
      stderr: "13 read: 12 listed, 1 merged, 0 set aside\n",
    }
  })
}

test "editors choose the order of the tones" with scenarios {
  with_tool(() => {
    expect run_command("sort", input: "bá\nbà\nba").stdout == "bà\nba\nbá\n"
    expect run_command("sort --tones mid,high,low", input: "bá\nbà\nba").stdout == "ba\nbá\nbà\n"

    refused = run_command("sort --tones low,low,high")
    expect refused.exit_code == 2 and refused.stderr.contains("low, mid and high once each")
  })
}

test "homographs are in order of their numbers, and merge in either kind of digit" with scenarios {
  with_tool(() => {
    expect run_command("sort", input: "ọkọ10\nỌkọ\nọkọ²\nọkọ\nọkọ̀3\nọkọ2\nọkọ́1\nọkọ1\nọkọ ilé\n")
      == CommandResult {
        stdout: "ọkọ̀³\nọkọ\nọkọ¹\nọkọ²\nọkọ¹⁰\nỌkọ\nọkọ́¹\nọkọ ilé\n",
        stderr: "9 read: 8 listed, 1 merged, 0 set aside\n",
      }
  })
}

test "an empty list sorts to an empty list" with scenarios {
  with_tool(() => {
    expect run_command("sort")
      == CommandResult { stderr: "0 read: 0 listed, 0 merged, 0 set aside\n" }
  })
}

test "--sources says where each word came from" with scenarios {
  with_tool([("ade", ade)], () => {
    expect run_command("sort --sources ade -", input: "\nile\u{301}").stdout
      == "gbogbo\tade:1\nilé\tade:3\t-:2\nọkọ́\tade:2\n"
  })
}

test "a file's name can't add a line or a source" with scenarios {
  with_tool([("a\tb\nd", "ba\nx")], () => {
    expect run_command("sort --sources 'a\tb\nd'") == CommandResult {
      exit_code: 1,
      stdout: "ba\ta\u{fffd}b\u{fffd}d:1\n",
      stderr: "a\u{fffd}b\u{fffd}d:2: \"x\" is set aside: unfamiliar character x (U+0078)\n"
        + "2 read: 1 listed, 0 merged, 1 set aside\n",
    }
  })
}

// ---- Setting headwords aside ----

test "each line that's set aside is reported with its number" with scenarios {
  input = concat(["café\n\nilé\nil", [0xe9], "\ncafé\na\x1b[2J\n"])
  with_tool(() => {
    expect run_command("sort", input: input) == CommandResult {
      exit_code: 1,
      stdout: "ilé\n",
      stderr: """
        -:1: "café" is set aside: unfamiliar character c (U+0063)
        -:4: "il\u{fffd}" is set aside: it's damaged, or wasn't saved as UTF-8
        -:5: "café" is set aside: unfamiliar character c (U+0063)
        -:6: "a\u{fffd}[2J" is set aside: unfamiliar character U+001B
        5 read: 1 listed, 0 merged, 4 set aside

        """,
    }
  })
}

test "a misplaced or unfamiliar mark sets its word aside" with scenarios {
  with_tool(() => {
    expect run_command("sort", input: "ạ\nś\n\nà\u{301}\nǒ\nn'ílé\n-\nńlá\n") == CommandResult {
      exit_code: 1,
      stdout: "ńlá\n",
      stderr: """
        -:1: "ạ" is set aside: misplaced or extra mark ◌\u{323} (U+0323)
        -:2: "ś" is set aside: misplaced or extra mark ◌\u{301} (U+0301)
        -:4: "à\u{301}" is set aside: misplaced or extra mark ◌\u{301} (U+0301)
        -:5: "ǒ" is set aside: unfamiliar character ◌\u{30c} (U+030C)
        -:6: "n'ílé" is set aside: unfamiliar character ' (U+0027)
        -:7: "-" is set aside: it has no letters
        7 read: 1 listed, 0 merged, 6 set aside

        """,
    }
  })
}

test "digits that aren't a homograph number are set aside, and so is a tab" with scenarios {
  input = "ilé0\nilé01\nilé100\nilé 2\nilé-2\nilé1²\n7\nil2é\nilé\thouse\nilé99\n"
  with_tool(() => {
    expect run_command("sort", input: input) == CommandResult {
      exit_code: 1,
      stdout: "ilé⁹⁹\n",
      stderr: """
        -:1: "ilé0" is set aside: unfamiliar character 0 (U+0030)
        -:2: "ilé01" is set aside: unfamiliar character 0 (U+0030)
        -:3: "ilé100" is set aside: unfamiliar character 1 (U+0031)
        -:4: "ilé 2" is set aside: unfamiliar character 2 (U+0032)
        -:5: "ilé-2" is set aside: unfamiliar character 2 (U+0032)
        -:6: "ilé1²" is set aside: unfamiliar character 1 (U+0031)
        -:7: "7" is set aside: unfamiliar character 7 (U+0037)
        -:8: "il2é" is set aside: unfamiliar character 2 (U+0032)
        -:9: "ilé\thouse" is set aside: unfamiliar character U+0009
        10 read: 1 listed, 0 merged, 9 set aside

        """,
    }
  })
}

test "a headword with two spaces in a row is set aside, and a gloss keeps them" with scenarios {
  input = "ilé    house\nilé  ìwé\tschool\n  ilé ìwé  \ta  school\nomi water\n"
  with_tool(() => {
    expect run_command("sort --glosses", input: input) == CommandResult {
      exit_code: 1,
      stdout: "ilé ìwé\ta  school\nomi water\n",
      stderr: """
        -:1: "ilé    house" is set aside: it has two spaces in a row
        -:2: "ilé  ìwé\tschool" is set aside: it has two spaces in a row
        4 read: 2 listed, 0 merged, 2 set aside

        """,
    }
  })
}

test "two spaces need no --glosses to set a headword aside, and a title keeps them" with scenarios {
  with_tool(() => {
    expect run_command("sort --titles", input: "Head  word\nilé  ìwé\n  omi  \n") == CommandResult {
      exit_code: 1,
      stdout: "Head  word\nomi\n",
      stderr: "-:2: \"ilé  ìwé\" is set aside: it has two spaces in a row\n"
        + "2 read: 1 listed, 0 merged, 1 set aside\n",
    }
  })
}

// ---- Glosses ----

test "--glosses gives each gloss a line, with the places that were merged into it" with scenarios {
  files: Files = [
    ("ade.txt", "ilé\nọkọ̀\tvehicle\nọkọ́\thoe\ngbogbo\nilé\thouse\n"),
    ("bisi.txt", "ọkọ̀\tboat\r\nilé\thome\r\nọkọ̀ \t vehicle \r\n\r\ngbogbo\t\t\r\nilé\r\n"),
  ]

  with_tool(files, () => {
    expect run_command("sort --glosses --sources ade.txt bisi.txt") == CommandResult {
      stdout: """
        gbogbo\tade.txt:4\tbisi.txt:5
        ilé\thouse\tade.txt:1\tade.txt:5\tbisi.txt:6
        ilé\thome\tbisi.txt:2
        ọkọ̀\tvehicle\tade.txt:2\tbisi.txt:3
        ọkọ̀\tboat\tbisi.txt:1
        ọkọ́\thoe\tade.txt:3

        """,
      stderr: "10 read: 6 listed, 4 merged, 0 set aside\n",
    }
  })
}

test "a gloss is precomposed, and keeps its tabs, capitals and vertical lines" with scenarios {
  input = """
    ilé\tn.\thouse; cf. \u{1ecd}\u{300}d\u{1eb9}\u{300}d\u{1eb9}\u{300}
    ile\u{301}\tn.\thouse; cf. o\u{300}\u{323}de\u{323}\u{300}d\u{e8}\u{323}
    ilé\t\thouse
    ilé\t\tHouse
    e\u{329}ja\t[n\u{329}] fish
    ẹja\t[n\u{323}] fish
    """
  with_tool(() => {
    expect run_command("sort --glosses", input: input) == CommandResult {
      stdout: """
        ẹja\t[n\u{329}] fish
        ẹja\t[\u{1e47}] fish
        ilé\tn.\thouse; cf. \u{1ecd}\u{300}d\u{1eb9}\u{300}d\u{1eb9}\u{300}
        ilé\t\thouse
        ilé\t\tHouse

        """,
      stderr: "6 read: 5 listed, 1 merged, 0 set aside\n",
    }
  })
}

test "a gloss stays with its tone and number, and doesn't move its word" with scenarios {
  input = "bà\tverb\nbá2\tverb\nbá1\tverb\nbá\nba\tverb\nbá²\tverb\nbá²\tpreposition\n"
  with_tool(() => {
    expect run_command("sort --glosses --tones high,mid,low", input: input) == CommandResult {
      stdout: "bá\nbá¹\tverb\nbá²\tverb\nbá²\tpreposition\nba\tverb\nbà\tverb\n",
      stderr: "7 read: 6 listed, 1 merged, 0 set aside\n",
    }
  })
}

test "an invisible space at either end of a gloss makes no sense of its own" with scenarios {
  input = "ilé\t\u{a0}\nilé\thouse\nilé\thouse\u{a0}\nilé\t\u{200b} house\u{3000}\t\u{200b}\r\n"
    + "ilé\tbig\u{a0}house\nomi\t\u{202f}\n"
  with_tool(() => {
    expect run_command("sort --glosses --sources", input: input) == CommandResult {
      stdout: "ilé\thouse\t-:1\t-:2\t-:3\t-:4\nilé\tbig\u{a0}house\t-:5\nomi\t-:6\n",
      stderr: "6 read: 3 listed, 3 merged, 0 set aside\n",
    }
  })
}

test "a line with no headword or a bad gloss is set aside, and quoted whole" with scenarios {
  damage = each(concat(["\u{fffd}"]), concat([[0xe9]]))
  input = concat([
    "\tfarm\noko\tfarm\ncoco\tcocoa\nilé\thouse\rodò\triver\n\t\t\nomi\twat",
    damage,
    "r\n",
  ])
  with_tool(() => {
    expect run_command("sort --glosses", input: input) == CommandResult {
      exit_code: 1,
      stdout: "oko\tfarm\n",
      stderr: """
        -:1: "\tfarm" is set aside: it has no letters
        -:3: "coco\tcocoa" is set aside: unfamiliar character c (U+0063)
        -:4: "ilé\thouse\u{fffd}odò\triver" is set aside: unfamiliar character U+000D
        -:6: "omi\twat\u{fffd}r" is set aside: it's damaged, or wasn't saved as UTF-8
        5 read: 1 listed, 0 merged, 4 set aside

        """,
    }
  })
}

test "a Unicode line separator sets a gloss or a title line aside" with scenarios {
  files: Files = [
    ("ade.txt", "Headword\tMeaning\u{2029}oko\tfarm\u{2029}"),
    ("bisi.txt", "Headword\tMeaning\nilé\thouse\u{2028}omi\twater\nẹja\tfish\n"),
  ]

  with_tool(files, () => {
    expect run_command("sort --glosses --titles ade.txt bisi.txt") == CommandResult {
      exit_code: 1,
      stdout: "Headword\tMeaning\nẹja\tfish\n",
      stderr: "ade.txt:1: \"Headword\tMeaning\u{fffd}oko\tfarm\u{fffd}\" is set aside: "
        + "unfamiliar character U+2029\n"
        + "bisi.txt:2: \"ilé\thouse\u{fffd}omi\twater\" is set aside: unfamiliar character U+2028\n"
        + "3 read: 1 listed, 0 merged, 2 set aside\n",
    }

    expect run_command("sort --titles", input: "Headword\u{2028}omi\u{2028}ilé") == CommandResult {
      exit_code: 1,
      stderr: "-:1: \"Headword\u{fffd}omi\u{fffd}ilé\" is set aside: unfamiliar character U+2028\n"
        + "1 read: 0 listed, 0 merged, 1 set aside\n",
    }
  })
}

// ---- Title lines ----

test "--titles keeps the first title line at the top, and counts none" with scenarios {
  files: Files = [
    ("ade.txt", "Headword\tMeaning\nọkọ̀\tvehicle\nilé\thouse\n"),
    ("bisi.txt", "Headword\tMeaning\nẹja\tfish\nilé\thouse\n"),
  ]

  with_tool(files, () => {
    expect run_command("sort --glosses --titles ade.txt bisi.txt") == CommandResult {
      stdout: "Headword\tMeaning\nẹja\tfish\nilé\thouse\nọkọ̀\tvehicle\n",
      stderr: "4 read: 3 listed, 1 merged, 0 set aside\n",
    }

    expect run_command("sort --glosses --titles ade.txt ade.txt") == CommandResult {
      stdout: "Headword\tMeaning\nilé\thouse\nọkọ̀\tvehicle\n",
      stderr: "4 read: 2 listed, 2 merged, 0 set aside\n",
    }
  })
}

test "a title line is precomposed and has no sources, and a blank list has none" with scenarios {
  precomposed = "\u{1ecc}\u{300}r\u{1ecd}\u{300}\t\u{cc}tum\u{1ecd}\u{300}"
  separate = "O\u{323}\u{300}ro\u{323}\u{300}\tI\u{300}tumo\u{323}\u{300}"
  files: Files = [
    ("empty.txt", "\n \n"),
    ("ade.txt", "\u{feff}\r\n{separate}\t\r\nomi\twater\r\n"),
    ("bisi.txt", "{precomposed}\nomi\twater\najá\tdog\n"),
  ]

  with_tool(files, () => {
    expect run_command("sort --glosses --titles --sources empty.txt ade.txt bisi.txt")
      == CommandResult {
        stdout: "{precomposed}\najá\tdog\tbisi.txt:3\nomi\twater\tade.txt:3\tbisi.txt:2\n",
        stderr: "3 read: 2 listed, 1 merged, 0 set aside\n",
      }
  })
}

test "--titles needs no --glosses, and a title's digits stay as they are" with scenarios {
  with_tool(() => {
    expect run_command("sort --titles --tones high,mid,low", input: "Column1\nbà\nbá2\nba\n")
      == CommandResult {
        stdout: "Column1\nbá²\nba\nbà\n",
        stderr: "3 read: 3 listed, 0 merged, 0 set aside\n",
      }
  })
}

test "a title line keeps a tab at its start, and needs no entry after it" with scenarios {
  command = each("sort --glosses --titles", "sort --titles")
  with_tool(() => {
    expect run_command(command, input: "\tPart of speech\tMeaning (English) \n") == CommandResult {
      stdout: "\tPart of speech\tMeaning (English)\n",
      stderr: "0 read: 0 listed, 0 merged, 0 set aside\n",
    }
  })
}

test "the lines below a title line keep their numbers" with scenarios {
  input = "Headword\tMeaning\ncoco\tcocoa\noko\tfarm\n"
  with_tool(() => {
    expect run_command("sort --glosses --titles", input: input) == CommandResult {
      exit_code: 1,
      stdout: "Headword\tMeaning\noko\tfarm\n",
      stderr: "-:2: \"coco\tcocoa\" is set aside: unfamiliar character c (U+0063)\n"
        + "2 read: 1 listed, 0 merged, 1 set aside\n",
    }
  })
}

test "a damaged title line is set aside, whether it's read first or later" with scenarios {
  damage = each(concat(["\u{fffd}"]), concat([[0xe9]]))
  damaged = concat(["Entr", damage, "e\tSens\nomi\teau\n"])
  files: Files = [("ade.txt", damaged), ("bisi.txt", "Entrée\tSens\nilé\tmaison\n")]
  names = each("ade.txt bisi.txt", "bisi.txt ade.txt")
  with_tool(files, () => {
    expect run_command("sort --glosses --titles {names}") == CommandResult {
      exit_code: 1,
      stdout: "Entrée\tSens\nilé\tmaison\nomi\teau\n",
      stderr: """
        ade.txt:1: "Entr\u{fffd}e\tSens" is set aside: it's damaged, or wasn't saved as UTF-8
        3 read: 2 listed, 0 merged, 1 set aside

        """,
    }
  })
}

test "a list with no titles has its first entry reported, with exit code 1" with scenarios {
  files: Files = [
    ("ade.txt", "Headword\tMeaning\nilé\thouse\n"),
    ("bisi.txt", "ọkọ\thusband\nẹja\tfish\n"),
  ]

  input = "\nẹja\tfish\nomi\twater\n"
  (untitled, left_out, entries) = each(
    ("bisi.txt", "bisi.txt:1: \"ọkọ\thusband\"", "ẹja\tfish\nilé\thouse\n"),
    ("-", "-:2: \"ẹja\tfish\"", "ilé\thouse\nomi\twater\n"),
  )

  with_tool(files, () => {
    result = run_command("sort --glosses --titles ade.txt {untitled}", input: input)
    expect result == CommandResult {
      exit_code: 1,
      stdout: "Headword\tMeaning\n{entries}",
      stderr: "{left_out} is left out: it's a title line, and differs from the one at the top\n"
        + "2 read: 2 listed, 0 merged, 0 set aside\n",
    }
  })
}

// The last title line is set aside, so the second run takes the first entry for one.
test "a list sorted again with --titles comes back unchanged" with scenarios {
  (title, top) = each(
    (" \tColumn1\t", " \tColumn1\n"),
    ("\u{feff}\u{feff}Word", "\u{feff}\u{feff}Word\n"),
    ("\n\u{feff}", "\u{feff}\u{feff}\n"),
    ("\x1b", ""),
  )

  sorted = "{top}ba\tmeet\nba\thide\nbe\n"
  with_tool(() => {
    input = "{title}\nbe\nba\tmeet\nba\thide"
    expect run_command("sort --glosses --titles", input: input).stdout == sorted
    expect run_command("sort --glosses --titles", input: sorted).stdout == sorted
  })
}

test "without --titles, the first line is sorted like any other" with scenarios {
  input = "Headword\tMeaning\najá\tdog\nilé\thouse\rodò\triver\n"
  with_tool(() => {
    expect run_command("sort --glosses", input: input) == CommandResult {
      exit_code: 1,
      stdout: "ajá\tdog\nHeadword\tMeaning\n",
      stderr: "-:3: \"ilé\thouse\u{fffd}odò\triver\" is set aside: unfamiliar character U+000D\n"
        + "3 read: 2 listed, 0 merged, 1 set aside\n",
    }
  })
}

// ---- Quoted cells ----

// The report for a line of a quoted cell, given as its place and its quoted text.
fn in_cell(line: Str) -> Text {
  "{line} is set aside: it's part of a quoted cell that isn't closed on its line\n"
}

test "each line of a cell with a line break is set aside, and other quotes are text"
    with scenarios {
  input = "ilé\t\"house\nhome\tn.\"\nìṣó\t2\" nail\n"
    + "omi\t\"water\r\nrain\r\n\r\nsea\"\t\"a \"\"wet\"\"\r\nthing\"\r\najá\t\"dog, hound\"\n"
  with_tool(() => {
    expect run_command("sort --glosses", input: input) == CommandResult {
      exit_code: 1,
      stdout: "ajá\t\"dog, hound\"\nìṣó\t2\" nail\n",
      stderr: in_cell("-:1: \"ilé\t\"house\"")
        + in_cell("-:2: \"home\tn.\"\"")
        + in_cell("-:4: \"omi\t\"water\"")
        + in_cell("-:5: \"rain\"")
        + in_cell("-:7: \"sea\"\t\"a \"\"wet\"\"\"")
        + in_cell("-:8: \"thing\"\"")
        + "8 read: 2 listed, 0 merged, 6 set aside\n",
    }
  })
}

test "a title line can open a cell, and a cell ends with its list" with scenarios {
  files: Files = [
    ("ade.txt", "Headword\t\"Meaning\nin English\"\nẹja\tfish\nomi\t\u{a0}\"water\noko\tfarm\n"),
    ("bisi.txt", "Headword\tMeaning\nilé\thouse\n"),
  ]

  with_tool(files, () => {
    expect run_command("sort --glosses --titles ade.txt bisi.txt") == CommandResult {
      exit_code: 1,
      stdout: "Headword\tMeaning\nẹja\tfish\nilé\thouse\n",
      stderr: in_cell("ade.txt:1: \"Headword\t\"Meaning\"")
        + in_cell("ade.txt:2: \"in English\"\"")
        + in_cell("ade.txt:4: \"omi\t\u{a0}\"water\"")
        + in_cell("ade.txt:5: \"oko\tfarm\"")
        + "6 read: 2 listed, 0 merged, 4 set aside\n",
    }
  })
}

test "without --glosses, no line opens a cell" with scenarios {
  with_tool(() => {
    expect run_command("sort", input: "\"omi\nilé\noko\"\n") == CommandResult {
      exit_code: 1,
      stdout: "ilé\n",
      stderr: """
        -:1: "\"omi" is set aside: unfamiliar character " (U+0022)
        -:3: "oko\"" is set aside: unfamiliar character " (U+0022)
        3 read: 1 listed, 0 merged, 2 set aside

        """,
    }

    expect run_command("sort --titles", input: "\"Word\nilé\n").stdout == "\"Word\nilé\n"
  })
}

// ---- Explaining ----

test "explain uses the editors' tone order" with scenarios {
  with_tool(() => {
    expect run_command("explain --tones high,mid,low bà bá") == CommandResult {
      stdout: "bá comes before bà: the letters tie, "
        + "and on letter 2 (a), high is before low in the tone order high,mid,low.\n",
    }

    expect run_command("explain --tones high,mid,low igbà igbá") == CommandResult {
      stdout: "igbá comes before igbà: the letters tie, "
        + "and on letter 3 (a), high is before low in the tone order high,mid,low.\n",
    }
  })
}

test "explain compares homograph numbers" with scenarios {
  with_tool(() => {
    expect run_command("explain ọkọ10 ọkọ²") == CommandResult {
      stdout: "ọkọ² comes before ọkọ¹⁰: the words tie, and number 2 is before number 10.\n",
    }

    expect run_command("explain ẹ̀rọ1 ẹ̀rọ") == CommandResult {
      stdout: "ẹ̀rọ comes before ẹ̀rọ¹: the words tie, "
        + "and an unnumbered word is before a numbered one.\n",
    }

    expect run_command("explain ọkọ2 ọkọ²")
      == CommandResult { stdout: "Both are ọkọ², so they would be merged.\n" }
  })
}

test "explain knows one word that was typed in two ways" with scenarios {
  precomposed = "\u{1eb9}\u{301}k\u{1ecd}\u{300}"
  with_tool(() => {
    expect run_command("explain e\u{301}\u{329}ko\u{300}\u{323} {precomposed}")
      == CommandResult { stdout: "Both are {precomposed}, so they would be merged.\n" }
  })
}

test "explain takes a word that begins with a hyphen" with scenarios {
  with_tool(() => {
    expect run_command("explain -kí kí").stdout.starts_with("kí comes before -kí:")
  })
}

test "explain says why a word has no place in the list" with scenarios {
  with_tool(() => {
    expect run_command("explain coco ''") == CommandResult {
      exit_code: 1,
      stderr: "word:1: \"coco\" is set aside: unfamiliar character c (U+0063)\n"
        + "word:2: \"\" is set aside: it has no letters\n",
    }
  })
}

test "explain sets aside a word with two spaces in a row" with scenarios {
  with_tool(() => {
    expect run_command("explain 'ilé ìwé' 'ilé  ìwé'") == CommandResult {
      exit_code: 1,
      stderr: "word:2: \"ilé  ìwé\" is set aside: it has two spaces in a row\n",
    }
  })
}

test "explain takes no glosses" with scenarios {
  with_tool(() => {
    expect run_command("explain --glosses ba be").exit_code == 2
    expect run_command("explain 'ba\tmeet' be").stderr
      == "word:1: \"ba\tmeet\" is set aside: unfamiliar character U+0009\n"
  })
}

test "explain takes no titles" with scenarios {
  with_tool(() => { expect run_command("explain --titles ba be").exit_code == 2 })
}

// ---- Runs that stop early ----

test "there's no list if any file can't be read" with scenarios {
  with_tool([("ade", ade)], () => {
    expect run_command("sort ade x")
      == CommandResult { exit_code: 2, stderr: "headwords: \"x\": no such file or folder\n" }
  })
}

test "a reader that goes away ends the tool with 141" with scenarios {
  with_tool([("ade", ade)], () => {
    process = start_command("sort ade")
    process.close_output()
    expect process.wait_for_exit(1m) == 141
  })
}

test "neither command has a result if Python fails, on either pass" with scenarios {
  is_second_pass = each(false, true)
  if is_second_pass { Normalizer.decompose.answer_next(["a", "b"]) }
  reason = if each(true, false) {
    Normalizer.decompose.answer_next(glue.LibraryError { message: "MemoryError" })
    "Python failed: MemoryError"
  } else {
    Normalizer.decompose.answer_next(["a"])
    "Python didn't return one word for each that it was given"
  }

  with_tool(() => {
    expect run_command(each("sort", "explain a b"), input: "a\nb")
      == CommandResult { exit_code: 3, stderr: "headwords: {reason}\n" }
  })
}

test "there's no list if normalizing a second time changes a word" with scenarios {
  Normalizer.decompose.answer_next(["a", "il\u{e9}"])
  with_tool(() => {
    expect run_command("sort", input: "a\n\nil\u{e9}") == CommandResult {
      exit_code: 3,
      stderr: "headwords: -:3: \"il\u{e9}\" changed when it was normalized again\n",
    }
  })
}

test "there's no list if normalizing a second time changes a gloss" with scenarios {
  Normalizer.decompose.answer_next(["a", "ba\tcaf\u{e9}"])
  with_tool(() => {
    expect run_command("sort --glosses", input: "a\nba\tcaf\u{e9}") == CommandResult {
      exit_code: 3,
      stderr: "headwords: -:2: \"ba\u{fffd}caf\u{e9}\" changed when it was normalized again\n",
    }
  })
}

test "there's no list if normalizing a second time changes a title line" with scenarios {
  Normalizer.decompose.answer_next(["Entr\u{e9}e", "a"])
  with_tool(() => {
    expect run_command("sort --titles", input: "Entr\u{e9}e\na") == CommandResult {
      exit_code: 3,
      stderr: "headwords: -:1: \"Entr\u{e9}e\" changed when it was normalized again\n",
    }
  })
}

// ---- Limits that README.md warns of ----

test "in joined lists, a later title is an entry and a byte-order mark is a fault" with scenarios {
  input = "Headword\tMeaning\nilé\thouse\nHeadword\tMeaning\najá\tdog\n\u{feff}omi\twater\n"
  with_tool(() => {
    expect run_command("sort --glosses --titles", input: input) == CommandResult {
      exit_code: 1,
      stdout: "Headword\tMeaning\najá\tdog\nHeadword\tMeaning\nilé\thouse\n",
      stderr: "-:5: \"\u{feff}omi\twater\" is set aside: unfamiliar character U+FEFF\n"
        + "4 read: 3 listed, 0 merged, 1 set aside\n",
    }
  })
}

test "a saved source or a direction mark makes a gloss different" with scenarios {
  input = "ilé\thouse\tade.txt:1\nilé\thouse\nilé\thouse\u{200e}\n"
  with_tool(() => {
    expect run_command("sort --glosses", input: input)
      == CommandResult { stdout: input, stderr: "3 read: 3 listed, 0 merged, 0 set aside\n" }
  })
}

test "an inch mark beside a broken cell hides it" with scenarios {
  input = "ìṣó\t2\" nail\t\"iron\nhome\tn.\"\n"
  with_tool(() => {
    expect run_command("sort --glosses", input: input) == CommandResult {
      stdout: "home\tn.\"\nìṣó\t2\" nail\t\"iron\n",
      stderr: "2 read: 2 listed, 0 merged, 0 set aside\n",
    }
  })
}
