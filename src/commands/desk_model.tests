// A plain model of an office and two desks, in which a version is an owner and the easting of
// corner e. Only far is ever retired, so a change is refused if it's stale or moves half of e.
import io
import server/scenarios { read_file, run_command, write_file }
import ../samples { east, far, moved, sold, west }
import ./helpers { Surveyor, checkout_warnings, output, with_office }

type Lot = west | east | far
type Act = sell(Lot) | move(Lot) | move_both | retire_far | delete(Lot) | checkout | merge | commit
type Acts = List<(Surveyor, Act)> where it.size <= 24
type ModelCopy = marker | version(Version)
data Version { is_sold: Bool = false, east_of_e: Int = 10 }
type Versions = Map<Lot, Version>
data ModelDesk { bases: Versions, copies: Map<Lot, ModelCopy> }

fn text_of(lot: Lot, version: Version) -> Text {
  text = moved(
    match lot {
      :west => west
      :east => east
      :far => far
    },
    version.east_of_e,
  )
  if version.is_sold { sold(text) } else { text }
}

fn ModelCopy.wish(self) -> Version? {
  if self is :version(version) { version } else { none }
}

fn ModelDesk.is_edited(self, lot: Lot) -> Bool {
  @copies.get(lot) is some(found) and (found == :marker or found.wish() != @bases.get(lot))
}

fn ModelDesk.copy_text(self, lot: Lot) -> Text? {
  if (try @copies.get(lot)) is :version(version) { text_of(lot, version) } else { "retired" }
}

fn set(edit versions: Versions, lot: Lot, version: Version?) {
  if version is some(known) { versions[lot] = known } else { _ = versions.swap_remove(lot) }
}

// An edit flips something, so that two surveyors often make the same one, and one often undoes it.
fn ModelDesk.flip(edit self, lot: Lot, is_sale: Bool) {
  var version = @copies.get(lot)?.wish() else Version {}
  if not @copies.has(lot) and lot != :far { return }
  if is_sale {
    version.is_sold = not version.is_sold
  } else if lot != :far {
    version.east_of_e = 22 - version.east_of_e
  }

  @copies[lot] = :version(version)
}

// An edit that the office has is taken as done, even by a merge that clashes.
fn ModelDesk.note_done(edit self, current: Versions) {
  for lot in Lot.all {
    if @is_edited(lot) and @copies[lot].wish() == current.get(lot) {
      set(edit @bases, lot, current.get(lot))
    }
  }
}

fn ModelDesk.check_out(edit self, current: Versions) {
  @note_done(current)
  @copies.retain((lot, found) => found != :marker or current.has(lot))
  for lot in Lot.all {
    if not current.has(lot) and not @bases.has(lot) { continue }
    if @is_edited(lot) { continue }
    set(edit @bases, lot, current.get(lot))
    _ = @copies.swap_remove(lot)
    if current.get(lot) is some(version) { @copies[lot] = :version(version) }
  }
}

// The names of the copies that a commit would refuse as stale.
fn ModelDesk.stale(self, current: Versions) -> List<Text> {
  Lot.all
    .filter(lot => @is_edited(lot))
    .filter(lot => current.get(lot) != @bases.get(lot) and current.get(lot) != @copies[lot].wish())
    .map(lot => "{lot.name}")
    .sorted()
}

// Returns what the command prints before its last line, or none for a clash. A part has only two
// values, so the sides can't change it differently.
fn ModelDesk.merge(edit self, current: Versions) -> Text? {
  @note_done(current)
  var after = copy self, lines = List<(Text, Text)>()
  stale = @stale(current)
  after.check_out(current)
  for lot in Lot.all {
    if stale.has(lot.name) {
      (base, desk) = (try @bases.get(lot), try @copies[lot].wish())
      var merged = try current.get(lot)
      after.bases[lot] = merged
      if desk.is_sold != base.is_sold { merged.is_sold = desk.is_sold }
      if desk.east_of_e != base.east_of_e { merged.east_of_e = desk.east_of_e }
      after.copies[lot] = :version(merged)
      lines.push((lot.name, "merged"))
    } else if not @bases.has(lot) and @copies.get(lot) != :marker {
      // The model's checkout asks for every parcel, and a merge asks for none.
      set(edit after.bases, lot, none)
      if not @copies.has(lot) { _ = after.copies.swap_remove(lot) }
    } else if @copies.has(lot) and after.copies.get(lot) != @copies.get(lot) {
      lines.push((lot.name, if after.copies.has(lot) { "replaced" } else { "removed" }))
    }
  }

  self = after
  lines.sorted().map(((name, verb)) => "{verb} {name}\n").join("")
}

// Returns how what the command prints should begin.
fn ModelDesk.commit(edit self, edit current: Versions) -> Text {
  edited = Lot.all.filter(lot => @is_edited(lot))
  stale = @stale(current)
  if not stale.is_empty() {
    return "parcels: refused: changed in the office since being checked out: {stale.join(", ")}\n"
  }

  var after = copy current
  for lot in edited { set(edit after, lot, @copies[lot].wish()) }
  if after[:west].east_of_e != after[:east].east_of_e { return "parcels: refused: neighbors" }

  for lot in edited { set(edit @bases, lot, after.get(lot)) }
  @copies.retain((_, found) => found != :marker)
  if replace(edit current, copy after) == after { "nothing to commit" } else { "saved change" }
}

fn compare_with_model(acts: [(Surveyor, Act)]) {
  with_office(() => {
    var current: Versions = Map.of(Lot.all, lot => (lot, Version {}))
    var desks = List.filled(2, ModelDesk { bases: Map(), copies: Map() })
    for edit model in desks { model.check_out(current) }
    for (who, act) in acts {
      edit model = desks[Int(who)]
      match act {
        :sell(lot) => model.flip(lot, is_sale: true)
        :move(lot) => model.flip(lot, is_sale: false)
        :move_both => for lot in [Lot.west, :east] { model.flip(lot, is_sale: false) }
        :retire_far => model.copies[:far] = :marker
        :delete(lot) => { _ = model.copies.swap_remove(lot) }
        :checkout => {
          model.check_out(current)
          warnings = checkout_warnings(who.name, "--all").map(line => "{line.cut(' ').0}")
          expect warnings == model.stale(current)
        }
        :merge => if model.merge(current) is some(lines) {
          expect output("merge {who.name}").starts_with("{lines}up to date at change ")
        } else {
          result = run_command("merge {who.name}")
          expect result.exit_code == 1 and result.stdout == "" and result.stderr.contains("clash")
        }
        :commit => {
          result = run_command("commit {who.name} -m work")
          expect (result.stdout + result.stderr).starts_with(model.commit(edit current))
        }
      }

      for lot in Lot.all {
        file = "{who.name}/{lot.name}.parcel"
        if act is :checkout | :merge | :commit {
          expect read_file(file) == model.copy_text(lot)
          expect read_file("office/parcels/{lot.name}.parcel")
            == current.get(lot).map(version => text_of(lot, version))
        } else if model.copy_text(lot) is some(text) {
          write_file(file, text)
        } else {
          io.remove("./{who.name}/{lot.name}.parcel")
        }
      }
    }

    _ = output("verify")
  })
}

test "two surveyors' work goes as a plain model says" (acts: Acts) with scenarios {
  set_time_limit(120s)
  compare_with_model(
    acts + [(:ann, :commit), (:bob, :commit), (:ann, :checkout), (:bob, :checkout)]
  )
}

// Each surveyor in turn commits, and the other merges, so that there are often stale copies.
test "merges go as that model says" (acts: Acts) with scenarios {
  set_time_limit(120s)
  compare_with_model(
    [(Surveyor.ann, Act.sell(:west)), (:bob, :move_both)]
      + acts
      + [(:ann, :commit), (:bob, :merge), (:bob, :merge), (:bob, :commit), (:ann, :merge)]
  )
}
