// A checked set of questions, assumptions, permits and rules, with each permit after its
// prerequisites.
part lemmas/rulebook

import graph
import ./assumptions { Assumption, Clash, all_hold, example_of }
import ./logic/conditions { Condition, holds }
import ./questions { Questions, range_of }

// `prerequisites` are positions in the list of permits.
pub data Permit { name: Text, title: Text? = none, prerequisites: List<Size> = [] }

// The permit at that position is required whenever the condition holds.
pub data Rule { name: Text, permit: Size, condition: Condition }

pub type Rulebook {
  pub readonly questions: Questions,
  pub readonly permits: List<Permit>,
  internal readonly rules: List<Rule>,
  internal readonly assumptions: List<Assumption>,
  internal readonly example: List<Int>,
}
  // The assumptions don't contradict each other.
  claim is_valid(@example, @questions) and all_hold(@assumptions, @example)
  // Prerequisites come first.
  claim every at, permit in @permits {
    every needed in permit.prerequisites { needed < at }
  }
  // Findings refer to permits, rules and assumptions by name, so no two may share one.
  claim @permits.all_distinct(permit => permit.name) and @rules.all_distinct(rule => rule.name)
  claim @assumptions.all_distinct(assumption => assumption.name)

// Whether a case has an answer of the right kind to each question.
pub spec fn is_valid(case: [Int], questions: Questions) -> Bool {
  case.size == questions.list.size and every at, question in questions.list {
    question.kind.lowest <= case[at] <= question.kind.highest
  }
}

// Each of these permits needs the next, and the last needs the first.
pub data Circle { permits: List<Text> } where not permits.is_empty()

Circle is Shown {
  fn text(self) -> Text {
    needed = @permits[1..] + @permits[..1]
    "circular prerequisites: {@permits[0]} needs {needed.join(", which needs ")}"
  }
}

// Takes the permits in any order, and moves prerequisites ahead of the permits that need them.
internal fn Rulebook.new(
  take questions: Questions,
  permits: [Permit],
  rules: [Rule],
  assumptions: [Assumption] = [],
) -> Rulebook {
  proved require permits.all_distinct(permit => permit.name)
  proved require rules.all_distinct(rule => rule.name)
  proved require assumptions.all_distinct(assumption => assumption.name)
  claim if succeeds {
    identical(result.questions, old questions)
      and identical(result.assumptions, assumptions)
      and result.has_permits(permits)
      and result.has_rules(rules, permits)
  }

  claim (fails Circle(_)) == any ring: List<Size> { is_circle(ring, permits) }
  claim if fails Circle(circle) {
    any ring: List<Size> {
      is_circle(ring, permits) and are_named(ring, permits, circle.permits)
    }
  }

  claim if fails Clash(_) {
    every case: List<Int> {
      not (is_valid(case, old questions) and all_hold(assumptions, case))
    }
  }

  order = prerequisites_first(permits)
  var moved_to = List<Size>.filled(permits.size, 0)
  for to, from in order {
    invariant every at in 0..to { moved_to[order[at]] == at }

    moved_to[from] = to
  }

  prove every from in 0..permits.size {
    moved_to[from] < order.size and order[moved_to[from]] == from
  }

  prove every ring: List<Size> { not is_circle(ring, permits) } by {
    an_order_rules_out_circles(permits, moved_to, ring)
  }

  example = example_of(assumptions, questions.list.map(question => range_of(question.kind)))
  Rulebook {
    questions,
    permits: order.map(from => Permit {
      ..permits[from],
      prerequisites: permits[from].prerequisites.map(needed => moved_to[needed]),
    }),
    rules: rules.map(rule => Rule { ..rule, permit: moved_to[rule.permit] }),
    assumptions,
    example,
  }
}

// Returns the position of each permit once, after those of its prerequisites.
fn prerequisites_first(permits: [Permit]) -> List<u32> {
  claim if succeeds {
    every place, at in result {
      at < permits.size and every needed in permits[at].prerequisites {
        any earlier in 0..place { result[earlier] == needed }
      }
    }
  }

  claim if succeeds {
    result.size == permits.size and result.all_distinct(at => at) and every at in 0..permits.size {
      any it in result { it == at }
    }
  }

  claim if fails circle {
    any ring: List<Size> {
      is_circle(ring, permits) and are_named(ring, permits, circle.permits)
    }
  }

  var edges = List<(Int, Int)>()
  for at, permit in permits {
    invariant every from in 0..at {
      every needed in permits[from].prerequisites { edges.has((from, needed)) }
    }

    edges.append(permit.prerequisites.map(needed => (Int(at), Int(needed))))
  }

  needs = graph.Graph.from_edges(permits.size, edges) else panic("each prerequisite is a permit")
  order = needs.reverse_toposort() catch cycle {
    // The graph library claims nothing of the cycle that it finds, so that's checked here.
    ring = cycle.nodes.map(at => Size(at))
    if not goes_round(ring, permits) { panic("a cycle of the graph is a circle of prerequisites") }
    fail Circle { permits: ring.map(at => permits[at].name) }
  }

  proof pigeonhole(range_list(0, permits.size), at => at, order.map(at => Int(at)))
  order
}

fn goes_round(ring: [Size], permits: [Permit]) -> Bool {
  claim result == is_circle(ring, permits)

  for step, at in ring {
    next = ring.get(step + 1) else ring[0]
    if at >= permits.size or not permits[at].prerequisites.has(next) { return false }
  }

  not ring.is_empty()
}

// Whether each of the permits at these positions needs the next, and the last needs the first.
pub spec fn is_circle(ring: [Size], permits: [Permit]) -> Bool {
  not ring.is_empty() and every step, at in ring {
    next = if step + 1 < ring.size { ring[step + 1] } else { ring[0] }
    at < permits.size and permits[at].prerequisites.has(next)
  }
}

// Whether the permits at these positions have these names.
pub spec fn are_named(positions: [Size], permits: [Permit], names: [Text]) -> Bool {
  positions.size == names.size
    and every step, at in positions { at < permits.size and permits[at].name == names[step] }
}

// Whether the book has just these permits, in some order.
pub spec fn Rulebook.has_permits(self, given: [Permit]) -> Bool {
  @permits.size == given.size and every permit in given {
    any moved in @permits { is_same_permit(moved, @permits, permit, given) }
  }
}

// Whether two permits, each from its own list, have the same name, title and prerequisites.
pub spec fn is_same_permit(
  moved: Permit,
  after: [Permit],
  permit: Permit,
  before: [Permit],
) -> Bool {
  moved.name == permit.name
    and moved.title == permit.title
    and moved.prerequisites.size == permit.prerequisites.size
    and every at, needed in permit.prerequisites {
      have_same_name(moved.prerequisites[at], after, needed, before)
    }
}

// Whether the book has just these rules, in this order, and each is still for the same permit.
internal spec fn Rulebook.has_rules(self, given: [Rule], permits: [Permit]) -> Bool {
  @rules.size == given.size and every at, rule in given {
    @rules[at].name == rule.name
      and identical(@rules[at].condition, rule.condition)
      and have_same_name(@rules[at].permit, @permits, rule.permit, permits)
  }
}

pub spec fn have_same_name(to: Size, after: [Permit], from: Size, before: [Permit]) -> Bool {
  to < after.size and from < before.size and after[to].name == before[from].name
}

// Whether needing one permit means needing another: it's the same permit, or a chain of
// prerequisites leads there.
pub spec fn leads_to(permits: [Permit], from: Int, to: Int) -> Bool {
  decreases max(from, 0)

  if not 0 <= from < permits.size { return false }
  from == to
    or any needed in permits[from].prerequisites { needed < from and leads_to(permits, needed, to) }
}

// What the rules mean. Once every question has an answer, a permit is required if a rule holds for
// it, or for a permit that leads to it.
pub spec fn Rulebook.requires(self, permit: Int, case: [Int]) -> Bool {
  any rule in @rules {
    leads_to(@permits, rule.permit, permit) and holds(rule.condition, case)
  }
}

// For each permit that leads to this one, returns the last link of a chain that does: the permit
// that names this one as a prerequisite. The permit itself gets its own position.
internal fn Rulebook.links_to(self, permit: Size) -> List<Size?> {
  claim result.size == @permits.size
  claim every from in 0..result.size {
    (result[from] is not none) == leads_to(@permits, from, permit)
  }

  claim every from, link in result {
    if link is some(last) {
      last < @permits.size
        and leads_to(@permits, from, last)
        and if from == permit { last == permit } else { @permits[last].prerequisites.has(permit) }
    }
  }

  var links = List<Size?>()
  for from, it in @permits {
    if from == permit or it.prerequisites.has(permit) {
      links.push(from)
    } else if it.prerequisites.first_where(needed => links[needed] is not none) is some(next) {
      links.push(links[next])
    } else {
      links.push(none)
    }
  }

  links
}
