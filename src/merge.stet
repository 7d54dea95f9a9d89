// Decides what a merge makes of a desk's stale copies. Nothing here touches the disk.
import ./approval
import ./change { Edit, Edits }
import ./layout
import ./listing
import ./parcel { Name, Parcel, Parcels }
import ./parts { Clash, Clashes, Dropped, Side }

// `merged` is to take the place of the `desk` copy, as an edit of the `office` version.
pub data Replacement { desk: Parcel, office: Parcel, merged: Parcel }

pub type Replacements = Map<Name, Replacement>

pub data Plan { replacements: Replacements = Map(), dropped: Map<Name, Dropped> = Map() }

pub data Unsettled { clashes: Map<Name, Clashes> }

pub Unsettled is Shown {
  fn text(self) -> Text {
    var text = "the desk's edits clash with the office's:"
    for name, clashes in @clashes {
      for clash in clashes.found {
        text.add("\n  {name}: {listing.printable(clash.explanation())}")
      }
    }

    text
  }
}

spec fn is_from_its_sides(made: Replacement) -> Bool {
  (made.merged.owner == made.desk.owner or made.merged.owner == made.office.owner)
    and every corner in made.merged.corners {
      made.desk.corners.has(corner) or made.office.corners.has(corner)
    }
}

// Combines every stale copy with the office's version, or else fails with all of their clashes.
pub fn plan(office: Parcels, edits: Edits, prefer: Side?) -> Plan {
  // Each replacement is made from that parcel's own copy and the office's version of it.
  claim if succeeds {
    every name, made in result.replacements {
      edits.get(name) is some(edited)
        and edited.after == made.desk
        and office.get(name) == made.office
        and is_from_its_sides(made)
    }
  }

  // There's one for every stale copy, and for no other.
  claim if succeeds {
    every name, made in edits {
      result.replacements.has(name)
        == (office.get(name) != made.before and office.get(name) != made.after)
    }
  }

  var planned = Plan {}, clashes = Map<Name, Clashes>()
  stale = approval.stale_names(office, edits).sorted()
  for index, name in stale {
    invariant every done, _ in planned.replacements { stale.has(done) }
    invariant every done in stale[..index] { planned.replacements.has(done) or clashes.has(done) }

    (replacement, dropped) = merge_copy(edits[name], office.get(name), prefer) catch found {
      clashes[name] = found
      continue
    }

    planned.replacements[name] = replacement
    planned.dropped[name] = dropped
  }

  if not clashes.is_empty() { fail Unsettled { clashes } }
  planned
}

fn merge_copy(made: Edit, current: read Parcel?, prefer: Side?) -> (Replacement, Dropped) {
  claim if succeeds {
    made.after == result.0.desk and current == result.0.office and is_from_its_sides(result.0)
  }

  if made.before is some(base) and made.after is some(desk) and current is some(office) {
    combined = parts.combine(base, desk, office, prefer)
    merged = layout.write(combined, base, desk, office)
    return (Replacement { desk, office, merged }, combined.dropped)
  }

  (desk, office) = (deed(made.before, made.after), deed(made.before, current))
  fail Clashes { found: [Clash { part: :whole_parcel, desk, office }] }
}

fn deed(base: read Parcel?, side: read Parcel?) -> Text {
  version = side else return "retired it"
  corners = version.corners.map(corner => listing.corner_line(corner)).join(", ")
  "{if base is none { "added" } else { "edited" }} it (owner {version.owner}, {corners})"
}
