import ./problems { Unreadable }

const sample: [u8] = embed "../sample/settings.txt"

const minimal = """
  \\tag lx headword
  \\tag ge meaning under lx
  \\tag ls lesson under ge
  \\order Ꭰ
  """

fn problems_of(file: [u8]) -> List<Problem> {
  _ = read(file) catch Unreadable(e) { return e.problems }
  []
}

test "the sample declares a hierarchy, and all 86 letters" {
  setup = read(sample)
  translation = setup.hierarchy.find("xe") else panic("the sample has it")
  expect translation.role == :translation and not translation.is_restricted
  expect translation.parents == ["xv"] and translation.ancestors == ["xv", "ge", "lx"]

  elders = setup.hierarchy.find("el") else panic("the sample has it")
  expect elders.is_restricted and setup.hierarchy.labels["el"].text == "From the elders"

  for code in 0x13a0..=0x13f5 {
    letter = Char.of(u32(code)) else panic("the Cherokee block has no gaps")
    expect setup.alphabet.first_unknown("{letter}") is none
  }
}

test "a declaration may write its tags with backslashes" {
  hierarchy = read(minimal + "\n" + `\tag \cf reference under \lx`).hierarchy
  expect hierarchy.find("cf") is some(found) and found.parents == ["lx"]
  expect not hierarchy.labels.has("cf") and hierarchy.tags["cf"].role.default_label == "See also"
}

test "each mistake in a setting is explained" {
  (line, explanation) = each(
    (`\tag`, "expected a tag and its role"),
    (`\tag xv restricted`, "expected a tag and its role"),
    (`\tag xv sentence under ge`, "“sentence” isn't one of the roles"),
    (`\tag ge meaning under lx`, `\ge is already declared`),
    (`\tag xv example`, "expected “under”"),
    (`\tag xv example under`, "expected “under”"),
    (`\tag xv example under xv`, `\xv has to be declared above`),
    (`\tag se headword under lx`, "a headword is under nothing"),
    (`\tag nt note under ls`, "nothing can be under a lesson"),
    (`\tag nt! note under lx`, "write “restricted” before its role"),
    (`\tag! nt note under lx`, "write “restricted” before its role"),
    (`\tag nt note restricted under lx`, "expected “under”"),
    (`\tag nt note under lx restricted`, `\restricted has to be declared above`),
    (`\order Ꭱ Ꭰ`, "“Ꭰ” already has a place"),
    (`\order Ꭱ = e`, "with no spaces"),
    (`\sort Ꭱ`, `begins with \tag or \order`),
  )
  expect problems_of("{minimal}\n{line}") is [problem]
    and problem.line == 5
    and problem.message.contains(explanation)
}

test "a lesson belongs to a headword or a meaning" {
  expect problems_of("{minimal}\n\\tag xv example under ge\n\\tag un lesson under xv")
    == [Problem { line: 6, message: "a lesson can only be under a headword or a meaning" }]
}

test "settings that leave out what a glossary needs are refused" {
  expect problems_of(`\tag lx headword`).map(problem => problem.message) == [
    `no \tag line declares a meaning`,
    `no \tag line declares a lesson`,
    `no \order line gives the order of the letters`,
  ]
}
