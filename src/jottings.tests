fn parse(text: Str) -> Entry { Jotting { line: 1, text }.parse() }

test "every line with something on it is a finding" {
  expect in_lines(["# Rig", "", "#1 mast bent A", "???"])
    == [Jotting { line: 3, text: "#1 mast bent A" }, Jotting { line: 4, text: "???" }]
}

test "a remedy and details are optional" {
  expect parse("1 mast bent A").remedy is none
  expect parse("1 mast bent A by=2").remedy is none

  entry = parse(`7 hose chafed B replace on=@elbow where="@ the bend"  # photo 4`)
  expect (entry.label, entry.part, entry.defect, entry.severity) == ("7", "hose", "chafed", "B")
  expect entry.remedy == "replace"
  expect entry.details["on"] == Value { text: "elbow", names_part: true }
  expect entry.details["where"] == Value { text: "@ the bend", names_part: false }
}

test "nothing on a line is passed over" {
  text = each(
    "1 mast bent",
    "1 mast bent A replace soon",
    "1 mast bent A where=the heel",
    "1 mast bent A by=1,5",
    "1 mast bent A by=1 by=2",
    "1 mast bent A by=",
    `1 mast bent A by=""`,
  )
  expect parse(text) fails tokens.Mistake { .. }
}
