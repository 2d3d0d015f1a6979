import server/scenarios
import ./command { expect_refusal }
import ./contest_file { parse }
import ./retyping { is_accent_mark, respelled }
import ./sample_files { harvest, problems_in, problems_with, trees, valid }

test "a judge isn't counted twice because one copy of their name has an invisible character" {
  expect problems_with("judge: Bob", "judge: Ann\u{200e}")
    == "10: the judge \"Ann\u{200e}\" is already on line 7"
}

test "a judge who is entered under two spellings is refused" with scenarios {
  (first, second) = each(
    ("The Women's Institute", "The Women’s Institute"),
    ("J. R. Hartley", "J.R. Hartley"),
    ("Aydın", "AYDIN"),
    ("Νίκος", "ΝΙΚΟΣ"),
    ("Zoë", "Zoe"),
  )
  source = harvest(
    "1",
    trees(2),
    ["judge: North; 1 Ash", "judge: {first}; 1 Birch", "judge: {second}; 1 Birch"],
    ties: "performed first",
  )
  expect_refusal(source, "line 10: the judge \"{second}\" is already on line 8")
}

test "names that read the same are the same, wherever they're compared" (seed: u32) {
  name = each("Zoë of the Mill", `Tom's "Big" Band`, "Işık İpek", "Νίκος Ἄλφα", "山田 パン")
  other = respelled(name, seed)
  source = valid.replace("Ash", name).replace("Ann", name)
  expect parse(source.replace("3 {name}", "3 {other}")) == parse(source)
  expect problems_in(source.replace("1 Birch", "1 {other}")).ends_with("again")
  expect problems_in(source + "\nown: {other}").ends_with("which is their own entry")

  (kind, line) = each(("judge", "judge: Bob"), ("entry", "entry: Cedar"))
  expect problems_in(source.replace(line, "{kind}: {other}")).contains("is already on line")
}

test "in every alphabet, case and accents don't count, and any other difference does" {
  set_time_limit(120s)

  // Above these are only ideographs, tags and private characters.
  for code in 0..0x2_0000 {
    c = Char.of(u32(code)) else continue
    (name, parts) = ("{c}", unicode.nfd("{c}").char_list())
    bare = parts.filter(it => not is_accent_mark(it)).map(it => "{it}").join("")
    expect name_key(name) == name_key(bare)
    expect name_key(name) == name_key(unicode.upper(bare))
    expect name_key(name) == name_key(unicode.lower(bare))

    if c.is_space() or unicode.is_default_ignorable(c) {
      expect name_key("a{c}b") == name_key("ab")
    } else if bare.char_count() == parts.size and not "ı‘’“”".contains(name) {
      expect name_key(name) == unicode.name_key(name)
    }
  }
}

test "names that differ in any other way are two judges" {
  (first, second) = each(
    ("ハン", "パン"),
    ("Søren", "Soren"),
    ("J. R. Hartley", "J R Hartley"),
    ("Tom's", "Toms"),
    ("Tom's", `Tom"s`),
    ("कल", "कुल"),
  )
  expect parse(valid.replace("Ann", first).replace("Bob", second)).ballots.map(it => it.judge)
    == [first, second]
}
