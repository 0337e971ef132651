import ./helpers { recipe_of }
import ./paper { Paper }
import ./plan { CompanionCount, Plan }

const a4 = Paper { format: :a4 }

fn measure(letters: Str, companions: CompanionCount, paper: Paper) -> Measurements {
  Measurements(Plan { recipe: recipe_of(letters), companions }.arrange().nest, paper.layout())
}

test "an odd spare column goes on the right, and an odd spare row below" {
  expect measure("LLL", 0, a4).field(20)?.points
    == Span { low: Point { x: -4, y: -7 }, high: Point { x: 4, y: 5 } }

  // The hook has x from 0 to 1, and y from -1 to 0.
  expect measure("L", 0, a4).field(20)?.points
    == Span { low: Point { x: -3, y: -6 }, high: Point { x: 5, y: 6 } }
}

test "a field is as many whole squares as fit in the picture" {
  (paper, length, columns, rows) = each(
    (a4, 4, 47, 66),
    (Paper { format: :letter, orientation: :landscape, has_caption: false }, 4, 64, 48),
    (Paper { format: :a3 }, 2, 138, 195),
  )

  points = measure("LRRRRRRR", 0, paper).field(length)?.points else panic("no field")
  expect (points.columns(), points.rows()) == (columns, rows)
}

test "a nest that doesn't fit gets a shorter segment, if there is one" {
  usual = measure("LRRRRRRRRR", 3, a4)
  expect (usual.nest.columns(), usual.nest.rows()) == (69, 59)
  expect usual.misfit(3) == Misfit.nest_too_large and usual.field(3)?.length == 2

  crowd = measure("LRRRRRRRRR", 15, a4)
  expect (crowd.nest.columns(), crowd.nest.rows()) == (133, 128) and crowd.field(3) is none
}

test "a field may have 200 squares for each segment, and no more" {
  hook = measure("L", 0, a4)
  expect hook.misfit(11) == Misfit.too_many_squares and hook.field(3)?.length == 12
  expect Measurements { ..hook, across: 2000, down: 2000 }.field(2)?.length == 10
}
