// How a font's screen gathers from its plan, and when a press of the plan's buttons is stopped.
import calls { CallError }
import ../../src/declines
import ../../src/planning { Step }
import ../../src/plans { Plan }
import ../../src/releases
import ./next_release_editor { next_release_editor }

// Whether the designer is saving something that can change the plan. Publishing can't, since a plan
// starts from the next release.
live is_changing_plan = next_release_editor.is_changing_list
  or not Server.releases.strike.pending.is_empty()
  or not Server.declines.add.pending.is_empty()
  or not Server.declines.reconsider.pending.is_empty()

// This belongs to the font's screen, so it outlasts any button, page of steps or section.
pub helper plan_gatherer(editor: next_release_editor) {
  // The steps that someone else has changed, and that the designer hasn't been warned of. They go
  // by their characters, since the designer's own change may renumber them.
  var changed = Set<Char>()
  var last_shown: Plan? = none
  var has_saved_since_shown = false
  var last_refusal: CallError? = none
  pub var times_gathered = 0

  // Adds the plan's first steps to the next release, unless one of three things stops the press.
  pub fn gather(plan: Plan, step_count: Size, click_count: Int) {
    // 1. It's the second half of a double click, which mustn't get past a warning, or clear it.
    if click_count > 1 and @last_refusal is some(refusal) { fail refusal }
    @last_refusal = none

    // 2. Someone else has changed one of these steps. This warning covers all of them.
    steps = plan.steps.first_items(step_count).list()
    wanted = Set.of(steps.flat_map(step => copy step.characters))
    if @changed.has_any(wanted) {
      @changed.remove_all(wanted)
      refuse(calls.invalid(warning))
    }

    // 3. The server refuses it, as it does after a change that this page hasn't had. It has then
    // told them to look at the plan again, so the next press isn't stopped too.
    await editor.gather(plan, steps) catch error {
      if error.code == "changed_elsewhere" { @changed.clear() }
      refuse(error)
    }

    @changed.clear()
    @times_gathered += 1
  }

  fn refuse(refusal: CallError) {
    @last_refusal = refusal
    fail refusal
  }

  task note_own_save {
    run while @is_changing_plan

    @has_saved_since_shown = true
  }

  // A plan doesn't say who changed it, so the first that's shown after the designer's own save is
  // taken as their work.
  pub fn note_shown(plan: Plan) {
    if @last_shown is some(earlier) {
      if (earlier.budget, earlier.both_cases) != (plan.budget, plan.both_cases) {
        @changed.clear()
      } else if not @has_saved_since_shown {
        @changed.extend(in_changed_steps(earlier.steps, plan.steps))
      }
    }

    @last_shown = plan
    @has_saved_since_shown = false
  }
}

const warning = "That wasn’t added, because this has changed since you opened it. Look over the plan, and press again."

// Draw this beside the plan. It has no markup, and tells the gatherer of each plan that's shown,
// once the designer's own saves are over.
pub view NoteAsShown(gatherer: plan_gatherer, plan: Plan) {
  task note_shown {
    run while not @is_changing_plan
    restart on plan

    gatherer.note_shown(plan)
  }
}

// This ignores the running totals, which only change if this step or an earlier one does.
fn in_changed_steps(earlier: [Step], later: [Step]) -> List<Char> {
  var found = List<Char>()
  for i, step in later {
    is_same = earlier.get(i) is some(it)
      and it.characters == step.characters
      and it.completes == step.completes
    if not is_same { found.extend(step.characters) }
  }

  found
}
