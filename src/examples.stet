// The invented junctions that come with the program. They get harder, and the last are spirals.
import ./description
import ./junction { Junction }

const files = embed "../junctions/"

pub fn all() -> List<Junction> {
  files.map(((name, bytes)) => {
    description.parse(bytes.utf8_lossy()) catch mistake { panic("{name}: {mistake.message}") }
  })
}

test "every example can be read, and both sides of the road are among them" {
  expect all().size == 8 and all()[0].name == "Village Green"
  expect all().any(example => example.side is :left)
    and all().any(example => example.side is :right)
}
