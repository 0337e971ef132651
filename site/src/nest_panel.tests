import test_tabs { css, wait }
import ./browsing { open_on }
import ./drawing
import ./helpers { blocked_tips, recipe_of }
import ./plan { Plan }

with test_tabs

// One fold makes a hook through (0, 0), (1, 0) and (1, -1). Turned about its start, each copy
// touches the others only there, and each search is refused one more of the four turns.
test "the table says how each companion won" {
  tab = open_on("Nest", "folds=L&companions=0")
  expect tab.is_visible("The dragon is on its own.")
  tab.click("Tip to tip")
  tab.type("Companions", "3")
  wait(1s)

  expect tab.texts(css("tbody td")).join(" ") == "1 90° 4 1 1 2 180° 4 2 1 3 270° 4 3 1"
  expect tab.attribute(css(".dragon:nth-child(2)"), "transform") == "translate(0 0) rotate(90)"
  expect tab.texts(css(".print text")) == ["L · 4 dragons of 2 segments"]
}

test "each row, and its marks, agree with the dragons that are drawn" {
  set_time_limit(120s)
  reach = each(Reach.all)
  tab = open_on("Nest", "folds=LLRLR&companions=15&reach={reach.name}")
  strips = drawing.on_screen(tab).map(dragon => dragon.corners())
  for i, choice in Plan { recipe: recipe_of("LLRLR"), companions: 15, reach }.arrange().choices {
    number = i + 1
    met = Set.of(strips[number].filter(corner => strips[..number].any(strip => strip.has(corner))))
    expect tab.texts(css("tbody tr:nth-child({number}) td")).join(" ")
      == "{number} {90 * Int(choice.pose.turn)}° {choice.tried} {choice.refused} {met.size}"

    tab.click("Copy {number}")
    dots = drawing.touches(tab)
    expect dots.size == met.size and Set.of(dots) == met
  }
}

test "a print gets all its companions, even if copies fitted by hand block every tip" {
  tab = open_on("Nest", "reach=tips&{blocked_tips}&companions=15")
  expect [1, 2, 3].all(number => tab.has_text("Copy {number}", "yours"))
  expect tab.texts(css(".print text")) == ["LLL · 16 dragons of 8 segments"]
}

test "a copy that touches nothing doesn't win, even if every tip is blocked" {
  tab = open_on(
    "Nest",
    "reach=tips&{blocked_tips}_4.0.{each("-5.-4", "-69632.-69632")}&companions=4",
  )
  expect [3, 4].map(number => tab.has_text("Copy {number}", "yours")) == [true, false]
}
