import ./logic/conditions { all_of }

// Makes permits named 0, 1, 2 and so on, each with a rule of the same name.
fn book_of(needs: [List<Size>]) -> Rulebook {
  Rulebook.new(
    Questions.new(),
    List.filled_by(needs.size, at => Permit { name: "{at}", prerequisites: needs[at] }),
    List.filled_by(needs.size, at => Rule { name: "{at}", permit: at, condition: all_of([]) }),
  )
}

test "prerequisites move ahead, and the other permits keep their order" {
  book = book_of([[3], [], [0], []])
  expect book.permits.map(permit => permit.name) == ["3", "0", "1", "2"]
}

test "a circle names only the permits that are on it" {
  expect book_of([[0]]) fails Circle { permits: ["0"] }
  expect book_of([[1], [2], [3], [1]]) fails Circle { permits: ["1", "2", "3"] }
}

test "two routes to one prerequisite aren't a circle" {
  book = book_of([[], [0], [0], [2, 1], []])
  expect book.links_to(0) == [0, 1, 2, 2, none]
  expect book.links_to(1) == [none, 1, none, 3, none]
}

test "every set of prerequisites among three permits is ordered, or has a circle" {
  bits = each(0..512)
  all: List<Size> = [0, 1, 2]
  needs = all.map(from => all.filter(to => ((bits >> (3 * from + to)) & 1) == 1))
  book = book_of(needs) catch Circle(circle) {
    nodes = circle.permits.filter_map(name => name.to_int())
    expect nodes.size > 0
    for at, from in nodes { expect needs[from].has(nodes[(at + 1) % nodes.size]) }
    return
  }

  expect book.permits.map(permit => permit.name).sorted() == ["0", "1", "2"]
  for at, permit in book.permits {
    from = permit.name.to_int() else panic("names are numbers")
    expect permit.prerequisites.all(needed => needed < at)
    expect permit.prerequisites.map(to => book.permits[to].name) == needs[from].map(to => "{to}")
  }

  expect book.rules.all(rule => book.permits[rule.permit].name == rule.name)
}

test "a ring is a circle only if every link is there, including the one back to the start" {
  needs: List<List<Size>> = [[1], [2], [1]]
  permits = needs.map(prerequisites => Permit { name: "p", prerequisites })
  expect goes_round([1, 2], permits) and goes_round([2, 1], permits)
  expect not goes_round([0, 1, 2], permits) and not goes_round([0, 2, 1], permits)
  expect not goes_round([], permits)
    and not goes_round([1], permits)
    and not goes_round([3], permits)
}
