// The first screen: choosing a drive, and going back to the one that she left.
import random
import ./sitting { Sitting, at_pond_lane, switched_off }

test "the first screen offers the examples, and suggests a drive" {
  screen = Sitting("").sidebar()
  expect screen.contains("Village Green") and screen.contains("Harbour Gate")
  expect screen.contains("From Church Street") and screen.contains("Take exit 3, Orchard Way")
}

test "single keys choose the junction, the entry, the exit and the side" {
  expect Sitting("v").sidebar().contains("From Station Road")
  expect Sitting("ee").sidebar().contains("Take exit 1, Pond Lane")
  expect Sitting("f").sidebar().contains("From Pond Lane")
  expect Sitting("f").sidebar().contains("Take exit 3, Church Street")
  expect Sitting("s").sidebar().contains("Drive on the right")
}

const back_to_drive = "b back to your drive"

test "with no drive, b isn't offered and does nothing" {
  before = Sitting("v").text()
  expect not before.contains(back_to_drive) and Sitting("v b").text() == before
}

test "one Esc too many doesn't lose the drive or its review" {
  var sitting = Sitting(at_pond_lane + "a^")
  before = sitting.frame.runs()
  expect sitting.sidebar().contains("{switched_off} Exit 1 is out of reach on this lap.")

  sitting.press("r \x1b \x1b")
  expect sitting.text().contains("Once More Around") and sitting.text().contains(back_to_drive)
  sitting.press("v s b")
  expect sitting.frame.runs() == before
  sitting.press("r")
  expect sitting.sidebar().contains("Turn 10: exit lost on lap 1")
}

test "a finished drive is kept too, until she starts another with its choices" {
  var sitting = Sitting("tt ee \r")
  start = sitting.text()
  sitting.press("^^^^^^^^^ e")
  ending = sitting.text()
  expect ending.contains("You reached your exit.")
  for (pressed, screen) in [("\x1b v b", ending), ("n", start), ("\x1b b", start)] {
    sitting.press(pressed)
    expect sitting.text() == screen
  }
}

test "Enter starts another drive, which is then the one that's kept" {
  second_drive = "\r ^^ \x1b v \r"
  start = Sitting(second_drive).text()
  expect start.contains("Weir Road") and Sitting(second_drive + "\x1b ^ b").text() == start
}

test "b puts back the side of her own junction, and another keeps the side that she gave it" {
  screen = Sitting("\r \x1b s v s b \x1b").sidebar()
  expect screen.contains("Church Street") and screen.contains("Drive on the left")
  expect Sitting("\r \x1b s v s b \x1b v").sidebar().contains("Drive on the right")
}

fn any_keys(edit rng: random.Rng, keys: Str, most: Int) -> Text {
  List.filled_by(rng.below(most + 1), _ => "{Char(keys[rng.below(keys.size)])}").join("")
}

test "whatever she does on the first screen, b brings back her drive and its choices" (seed: u32) {
  var rng = random.new(seed)
  choosing = any_keys(edit rng, "vvv^fest", 10)
  driving = "\r" + any_keys(edit rng, "^^^^^v<>ade", 20)
  var stayed = Sitting(choosing + driving, seed: seed), left = Sitting(choosing, seed: seed)
  choices = left.sidebar()
  left.press(driving + "\x1b" + any_keys(edit rng, "v^fest<>adrn\x1b", 10) + "b")
  expect left.frame.runs() == stayed.frame.runs()
  left.press("\x1b")
  expect left.sidebar() == choices

  // The traffic to come, the next drive and the review are as if she had never been away.
  left.press("b")
  for pressed in ["^v^", "n", "r"] {
    left.press(pressed)
    stayed.press(pressed)
    expect left.text() == stayed.text()
  }
}
