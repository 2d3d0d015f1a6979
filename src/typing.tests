// Contest files as people really type, paste and join them, run through the real main.
import server/scenarios
import ./command { expect_refusal }
import ./sample_files { harvest, harvest_header, trees }

test "a judge who is entered under two spellings is refused" with scenarios {
  (first, second) = each(
    ("The Women's Institute", "The Women’s Institute"),
    ("J. R. Hartley", "J.R. Hartley"),
    ("Aydın", "AYDIN"),
    ("Νίκος", "ΝΙΚΟΣ"),
    ("Zoë", "Zoe"),
  )
  source = harvest(
    "1",
    trees(2),
    ["judge: North; 1 Ash", "judge: {first}; 1 Birch", "judge: {second}; 1 Birch"],
    ties: "performed first",
  )
  expect_refusal(source, "line 10: the judge \"{second}\" is already on line 8")
}

test "an `own:` or `slot:` line just above its judge doesn't go to the judge before"
    with scenarios {
  stray = each("own: Birch", "slot: last")
  source = harvest_header("1", trees(2), ties: "performed first") + """

    judge: North
    1 Ash

    {stray}
    judge: South
    1 Birch

    judge: East
    1 Birch
    """
  expect_refusal(
    source,
    "line 10: this is set apart from North's ballot: put it below the `judge:` line that it's for",
  )
}
