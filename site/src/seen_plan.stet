// Which of a plan's steps someone else has changed since a designer saw them.
import ../../src/declines
import ../../src/planning { Step }
import ../../src/plans { Plan }
import ../../src/releases
import ./next_release_editor

// Whether the designer is saving something that can change the plan. Publishing can't, since a plan
// starts from the next release.
pub live is_changing_plan = next_release_editor.is_changing_list
  or not Server.releases.strike.pending.is_empty()
  or not Server.declines.add.pending.is_empty()
  or not Server.declines.reconsider.pending.is_empty()

// This belongs to the font's screen, so it outlasts any button, page of steps or section.
pub helper watching_plan() {
  var last_shown: Plan? = none
  var has_saved_since = false

  // Steps go by their characters, since the designer's own change may renumber them.
  var unseen = Set<Char>()

  task note_own_change {
    run while @is_changing_plan

    @has_saved_since = true
  }

  // Call this with each plan that's shown while nothing is being saved.
  pub fn note_shown(plan: Plan) {
    if @last_shown is some(earlier) {
      if (earlier.budget, earlier.both_cases) != (plan.budget, plan.both_cases) {
        @unseen.clear()
      } else if not @has_saved_since {
        @unseen.extend(in_changed_steps(earlier.steps, plan.steps))
      }
    }

    @last_shown = plan
    @has_saved_since = false
  }

  pub fn start_afresh(plan: Plan?) {
    @last_shown = plan
    @unseen.clear()
  }

  // Returns whether the designer has to be warned about these steps. It only says so once.
  pub fn needs_warning(steps: [Step]) -> Bool {
    wanted = Set.of(steps.flat_map(step => copy step.characters))
    is_needed = @unseen.has_any(wanted)
    @unseen.remove_all(wanted)
    is_needed
  }
}

// This ignores the running totals, which only change if this step or an earlier one does.
fn in_changed_steps(earlier: [Step], later: [Step]) -> List<Char> {
  var found = List<Char>()
  for i, step in later {
    is_same = earlier.get(i) is some(it)
      and it.characters == step.characters
      and it.completes == step.completes
    if not is_same { found.extend(step.characters) }
  }

  found
}
