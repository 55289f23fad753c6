type Hue = Int where -360 <= it <= 360
type Percent = Int where 0 <= it <= 100

// The two may round an exact half differently.
test "a glaze's color is the one that its hsl() stands for" (
  hue: Hue,
  saturation: Percent,
  lightness: Percent,
) {
  made = Glaze { hue, saturation, lightness }.color()
  parsed = colors.parse("hsl({hue} {saturation}% {lightness}%)") else panic("it's a color")
  for (ours, theirs) in [
    (made.red(), parsed.red()), (made.green(), parsed.green()), (made.blue(), parsed.blue()),
  ] {
    expect (Int(ours) - Int(theirs)).abs() <= 1
  }
}

// Its blue is 110 and a half, which Chromium rounds up.
expect Glaze { hue: -20, saturation: 40, lightness: 50 }.color() == colors.rgb(179, 77, 111)
