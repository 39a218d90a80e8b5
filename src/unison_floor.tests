import ./moves { TooLarge }
import ./notation
import ./score { Score }

fn phrase(text: Str) -> Phrase {
  Score.of(notation.parse("a = {text}").phrases.values().map(found => found.body)).phrases[0].left
}

test "one dancer who stays put needs just her margin" {
  expect needed(phrase("hold"), Formation {})
    == Floor { area: Rectangle { width: 100, depth: 100 }, from_left: 50, from_front: 50 }
}

test "the floor includes the longest row, and ground that's only passed through" {
  there_and_back = phrase("step L left 1m forward 3m, step R right 3m, step L left 2m back 3m")
  formation = Formation {
    rows: [4, 5, 2],
    spacing: Rectangle { width: 150, depth: 200 },
    margin: 25,
  }

  expect needed(there_and_back, formation)
    == Floor { area: Rectangle { width: 950, depth: 750 }, from_left: 125, from_front: 325 }
}

test "a floor that's too large to count fails" {
  expect needed(phrase("hold"), Formation { rows: [moves.max_count] }) fails TooLarge {}
}

test "an odd centimetre of spare plaza goes to the right and to the back" {
  plaza = Rectangle { width: 105, depth: 101 }
  expect fit(phrase("hold"), Formation {}, plaza).on_plaza
    == :fits(Floor { area: plaza, from_left: 52, from_front: 50 })
}
