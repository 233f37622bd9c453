// Replaces the identifiers that another version of the script has also given out.
import ./document { Id, Line, Part }

// The replacements run from `first_new` up to `next_id`, and no two are the same.
pub type Renumbering {
  pub readonly new_ids: Map<Id, Id>,
  pub readonly first_new: Id,
  pub readonly next_id: Id,
}
  claim @first_new <= @next_id
  claim are_fresh(@new_ids, @first_new, @next_id)

spec fn are_fresh(new_ids: Map<Id, Id>, first_new: Id, next_id: Id) -> Bool {
  every id, fresh in new_ids {
    first_new <= fresh < next_id and every other, each in new_ids { other == id or each != fresh }
  }
}

pub fn Renumbering.new(clashes: [Id], first_new: Id) -> Renumbering {
  claim result.first_new == first_new
  claim every id: Id { result.new_ids.has(id) == clashes.has(id) }

  var new_ids = Map<Id, Id>(), next_id = first_new
  for clash in clashes {
    new_ids[clash] = next_id
    next_id += 1
  }

  Renumbering { new_ids, first_new, next_id }
}

pub spec fn Renumbering.replaces(self, id: Id?) -> Bool {
  id is some(number) and @new_ids.has(number)
}

fn Renumbering.id_for(self, id: Id?) -> Id? { @new_ids.get(try id) else id }

pub fn Renumbering.applied_to(self, lines: [Line]) -> List<Line> {
  lines.map(line => Line {
    text: line.text,
    id: @id_for(line.id),
    parts: line.parts.map(part => Part { ..part, id: @id_for(part.id) }),
  })
}
