// How a font's screen changes its next release and publishes it, and when Publish is stopped.
import calls { Seen }
import ../../share/characters
import ../../share/typed_list
import ../../src/catalog { ShownFont }
import ../../src/font { ReleaseNotes, Version }
import ../../src/planning { Step }
import ../../src/plans { Plan }
import ../../src/releases { NextRelease }
import ./specimen

// What other people have done to the list.
pub data Changes { added: List<Char>, taken_out: List<Char>, published: List<Char> }

pub live is_changing_list = not Server.releases.add.pending.is_empty()
  or not Server.releases.take_out.pending.is_empty()
  or not Server.plans.gather.pending.is_empty()

// Every change that the font's screen makes to the list has to go through this. Any other is taken
// for a colleague's.
pub helper next_release_editor(font: ShownFont, next: NextRelease) {
  // The list as it stood when the designer opened the screen or was last warned, with their own
  // changes since. It's all that they can publish.
  var seen = Set.of(next.characters)

  pub fn add(list: Text) {
    // What a colleague had added is still theirs, even if it's typed again.
    theirs = Set.of(next.characters).difference(@seen)
    await Server.releases.add(font.id, list)
    typed = typed_list.read(list) catch _ { panic("the server has just read this list") }
    @seen.add_all(typed.difference(theirs).difference(released_in(font)))
  }

  // This sends the budget and the switch that the steps came with, since the fields may have moved
  // on.
  pub fn gather(plan: Plan, steps: List<Step>) {
    // allow(unchecked-edit): `plan_gatherer` has stopped a press after someone else's change.
    await Server.plans.gather(font.id, plan.budget, plan.both_cases, Seen.of(steps))
    for step in steps { @seen.extend(step.characters) }
  }

  pub fn take_out(unwanted: List<Char>) {
    await Server.releases.take_out(font.id, typed_list.write(unwanted))
    @seen.remove_all(Set.of(unwanted))
  }

  // The press is stopped if the list differs from `seen`. The server refuses it, and this then
  // returns how they differ.
  pub fn publish(version: Version, notes: ReleaseNotes) -> Changes? {
    await until not @is_changing_list

    // allow(unchecked-edit): `seen` doesn't follow the query, so no refresh changes it.
    known = Seen.of(characters.in_order(@seen))
    await Server.releases.publish(font.id, known, version, notes) catch error {
      if error.kind is not :invalid { fail error }

      // `font` and `next` are as they were at the press, which may have been before the change.
      listed = Set.of((await Server.releases.next(font.id)).characters)
      if listed.same_as(@seen) { fail error }
      released = released_in(await Server.catalog.one(font.id))
      return changes(@seen, listed, released)
    }

    @seen.clear()
    none
  }

  // Call this once the changes are on the screen, so that they don't stop the next press too.
  pub fn note_as_told(told: Changes) {
    @seen.extend(told.added)
    @seen.remove_all(Set.of(told.taken_out + told.published))
  }
}

fn released_in(font: ShownFont) -> Set<Char> { Set.of(specimen.released_characters(font)) }

fn changes(seen: Set<Char>, listed: Set<Char>, released: Set<Char>) -> Changes {
  gone = characters.in_order(seen.difference(listed))
  Changes {
    added: characters.in_order(listed.difference(seen)),
    taken_out: gone.filter(character => not released.has(character)),
    published: gone.filter(character => released.has(character)),
  }
}
