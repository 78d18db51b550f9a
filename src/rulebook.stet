// A checked set of questions, permits and rules, with each permit after its prerequisites.
import graph
import ./conditions { Condition, holds }
import ./questions { Questions }

// `prerequisites` are positions in the list of permits.
pub data Permit { name: Text, title: Text? = none, prerequisites: List<Size> = [] }

// The permit at that position is required whenever the condition holds.
pub data Rule { name: Text, permit: Size, condition: Condition }

pub type Rulebook {
  pub readonly questions: Questions,
  pub readonly permits: List<Permit>,
  pub readonly rules: List<Rule>,
}
  where every at in 0..permits.size {
    every needed in permits[at].prerequisites { needed < at }
  }

// Each of these permits needs the next, and the last needs the first.
pub data Circle { permits: List<Text> } where not permits.is_empty()

Circle is Shown {
  fn text(self) -> Text {
    needed = @permits[1..] + @permits[..1]
    "circular prerequisites: {@permits[0]} needs {needed.join(", which needs ")}"
  }
}

// Takes the permits in any order, and moves prerequisites ahead of the permits that need them.
pub fn Rulebook.new(take questions: Questions, permits: [Permit], rules: [Rule]) -> Rulebook {
  needs = graph.Graph.of(permits, (edges, permit) => {
    for needed in permit.prerequisites { edges.add(needed) }
  })

  order = needs.reverse_toposort() catch cycle {
    fail Circle { permits: cycle.nodes.map(at => permits[at].name) }
  }

  var moved_to = List<Size>.filled(permits.size, 0)
  for to, from in order { moved_to[from] = to }

  Rulebook {
    questions,
    permits: order.map(from => Permit {
      ..permits[from],
      prerequisites: permits[from].prerequisites.map(needed => moved_to[needed]),
    }),
    rules: rules.map(rule => Rule { ..rule, permit: moved_to[rule.permit] }),
  }
}

// Whether needing one permit means needing another: it's the same permit, or a chain of
// prerequisites leads there.
pub spec fn leads_to(permits: [Permit], from: Int, to: Int) -> Bool {
  decreases max(from, 0)

  if not 0 <= from < permits.size { return false }
  from == to
    or any needed in permits[from].prerequisites { needed < from and leads_to(permits, needed, to) }
}

// What the rules mean. Once every question has an answer, a permit is required if a rule holds for
// it, or for a permit that leads to it.
pub spec fn Rulebook.requires(self, permit: Int, case: [Int]) -> Bool {
  any rule in @rules {
    leads_to(@permits, rule.permit, permit) and holds(rule.condition, case)
  }
}

// For each permit that leads to this one, returns the last link of a chain that does: the permit
// that names this one as a prerequisite. The permit itself gets its own position.
pub fn Rulebook.links_to(self, permit: Size) -> List<Size?> {
  claim result.size == @permits.size
  claim every from in 0..result.size {
    (result[from] is not none) == leads_to(@permits, from, permit)
  }

  var links = List<Size?>()
  for from, it in @permits {
    if from == permit or it.prerequisites.has(permit) {
      links.push(from)
    } else if it.prerequisites.first_where(needed => links[needed] is not none) is some(next) {
      links.push(links[next])
    } else {
      links.push(none)
    }
  }

  links
}
