import ./tune_helpers { draft_of, elevenses }

fn link_with(numbers: [u8], name: [u8]) -> Text {
  "tune={codec.base64_url(concat([numbers, name]))}.tea"
}

// This text was worked out apart from the code. It stands for the links that have been sent.
test "a link's format stays as it is" {
  sent = draft_of("Tea & <b>cake</b> #2, 100% ☕", elevenses).tune()
  text = "tune=BKoeCNw4DIwAArRGCFRlYSAmIDxiPmNha2U8L2I-ICMyLCAxMDAlIOKYlQ.tea"
  expect write(sent) == text and read(text) == sent
}

test "a link gives back its tune, and none once it's cut short" (
  name: Name,
  first: Step,
  others: List<Step>,
) {
  sent = Tune { name, steps: [first] + others[..min(others.size, 31)] }
  text = write(sent)
  expect read(text) == sent
  for size in 0..text.size { expect read(text.first_bytes(size)) is none }
}

test "the largest tune comes back, whatever its name is made of" {
  name = each("a", " ", "%", ".", "\n", "\u{0}", "\u{feff}", "👨‍👩‍👧‍👦").repeat(40)
  sent = draft_of(name, List.filled(32, (240, 100, 64))).tune()
  expect read(write(sent)) == sent
}

test "a link that's past a limit gives nothing" {
  expect read(link_with([1, 120, 0, 1], "a")) is not none
  past: List<List<u8>> = [
    [0], [1, 119, 0, 1], [1, 241, 0, 1], [1, 120, 101, 1], [1, 120, 0, 0], [1, 120, 0, 65],
    [2, 120, 0, 1], [2, 120, 0, 1, 120, 0, 65],
  ]
  for numbers in past { expect read(link_with(numbers, "a")) is none }
  for name in ["", "a".repeat(41)] { expect read(link_with([1, 120, 0, 1], name)) is none }
  var too_long: List<u8> = [33]
  for _ in 0..33 { too_long.extend([120, 0, 1]) }
  expect read(link_with(too_long, "a")) is none
}

test "a link that's malformed gives nothing" {
  good = link_with([1, 120, 0, 1], "a")
  expect read(link_with([1, 120, 0, 1], [0xff])) is none
  for bad in ["tune=.tea", "tune=!!!!.tea", good + "x", "x" + good, good.replace("AX", "A X")] {
    expect read(bad) is none
  }
}

test "a link that opens at all is the very one that its tune has" (
  speed: u8,
  force: u8,
  blows: u8,
  name: List<u8>,
) {
  text = link_with([1, speed, force % 128, blows % 80], name)
  if read(text) is some(found) { expect write(found) == text }
}
