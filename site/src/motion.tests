const physics = Physics { gravity: 10, bounce: 50, grip: 5 }
const still = Saucer { height: 0, speed: 0 }

test "a seated cup rides a saucer that rises, or drops no faster than a fall" {
  var cup = Motion {}
  move = each(1000, 0, -9, -10)
  expect cup.step(Saucer { height: move, speed: move }, physics) is none
  expect cup == Motion { height: move, speed: move, is_seated: true }
}

test "a cup is left behind by a saucer that drops faster than a fall" {
  var cup = Motion {}
  expect cup.step(Saucer { height: -11, speed: -11 }, physics) is none
  expect cup == Motion { height: -10, speed: -10, is_seated: false }
}

test "a rising saucer throws its cup when it slows sharply" {
  var cup = Motion { height: 100, speed: 100 }
  expect cup.step(Saucer { height: 150, speed: 50 }, physics) is none
  expect cup == Motion { height: 190, speed: 90, is_seated: false }
}

test "a hard landing bounces" {
  var cup = Motion { height: 20, speed: -90, is_seated: false }
  expect cup.step(still, physics) == 100
  expect cup == Motion { height: 0, speed: 45, is_seated: false }
}

test "a soft landing seats the cup, and counts only once" {
  var cup = Motion { height: 3, speed: 0, is_seated: false }
  expect cup.step(still, physics) == 10
  expect cup.is_seated
  expect cup.step(still, physics) is none
}
