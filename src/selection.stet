// Picks out the findings for the permits that someone names.
import ./findings { Finding, assess }
import ./interview { Interview }
import ./rulebook { Permit }

pub data UnknownPermit { name: Text }

UnknownPermit is Shown {
  fn text(self) -> Text { "the rules have no permit named '{@name}'" }
}

// Returns the findings for the named permits, once each and in that order, except that a required
// permit comes after all of its prerequisites, whether or not they're named.
pub fn assess_only(interview: Interview, names: [Text]) -> List<Finding> fails UnknownPermit {
  permits = interview.book.permits
  named = names.map(name => position_of(name, permits))
  found = assess(interview)
  positions_to_give(named, found, permits).map(at => found[at])
}

fn position_of(name: Str, permits: [Permit]) -> Size {
  permits.find_where(permit => permit.name == name) else fail UnknownPermit { name }
}

fn positions_to_give(named: [Size], found: [Finding], permits: [Permit]) -> List<Size> {
  var given = Set<Size>()
  for permit in named {
    if given.has(permit) { continue }
    if found[permit].status == :required {
      for at, is_needed in needed_for(permit, permits) {
        if is_needed { given.add(at) }
      }
    }

    given.add(permit)
  }

  given.keys()
}

// For each permit up to this one, returns whether needing this one means needing it. Prerequisites
// come first in a rulebook, so one pass backward finds them all.
fn needed_for(permit: Size, permits: [Permit]) -> List<Bool> {
  var is_needed = List.filled(permit + 1, false)
  is_needed[permit] = true
  for at in reverse 0..permit + 1 {
    if not is_needed[at] { continue }
    for needed in permits[at].prerequisites { is_needed[needed] = true }
  }

  is_needed
}
