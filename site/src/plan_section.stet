// The characters to draw next, for a budget.
import calls
import fields
import icons { Icon }
import extra/data_table
import ../../src/planning { Budget, Step }
import ../../src/plans { Plan }
import ./copy_button { CopyButton }
import ./next_release_editor { next_release_editor }
import ./seen_plan { watching_plan }
import ./tiles { Tiles, counted }

// `budget` is as it was typed.
pub view PlanSection(
  font_id: Text,
  editor: next_release_editor,
  watcher: watching_plan,
  edit budget: Text,
  edit both_cases: Bool,
) {
  live allowed = read_budget(@budget)

  <div class="row plan-choices">
    <label>
      "Budget"
      <input
        name="budget"
        aria-label="Budget"
        aria-invalid={if @allowed is none { "true" }}
        inputmode="numeric"
        autocomplete="off"
        data-never-store=""
        value={edit @budget}
      />
      <small>"Characters to draw"</small>
    </label>
    <label class="end">
      <input type="checkbox" role="switch" checked={edit @both_cases}/>
      "Both cases"
    </label>
  </div>
  if @allowed is some(number) {
    <LivePlan
      font_id={font_id}
      editor={editor}
      watcher={watcher}
      budget={number}
      both_cases={@both_cases}
    />
  } else {
    <p class="alert danger" role="alert">"Enter a whole number from 1 to 500."</p>
  }
}

fn read_budget(typed: Str) -> Budget? { Budget.of(try typed.trim().parse_digits(10)) }

// The query is here and not in the screen, so the other sections never wait for it.
view LivePlan(
  font_id: Text,
  editor: next_release_editor,
  watcher: watching_plan,
  budget: Budget,
  both_cases: Bool,
) {
  var times_gathered = 0
  live latest = Server.plans.for_font(font_id, budget, both_cases)
  live shown = calls.keep_previous(@latest)

  task note_shown {
    run while not seen_plan.is_changing_plan
    restart on @latest

    if @latest is some(plan) { watcher.note_shown(plan) }
  }

  fn gather(plan: Plan, count: Size) {
    steps = plan.steps.first_items(count).list()
    if watcher.needs_warning(steps) {
      fail calls.invalid(
        "That wasn’t added, because this has changed since you opened it. Look over the plan, and press again."
      )
    }

    await editor.gather(plan, steps) catch error {
      // If the server has told them to look at the plan again, the next press isn't stopped too.
      if error.code == "changed_elsewhere" { watcher.start_afresh(@latest) }
      fail error
    }

    watcher.start_afresh(@latest)
    @times_gathered += 1
  }

  if @latest.failure is some(error) {
    <p class="alert danger" role="alert">{error.message}</p>
  } else if @shown.value is some(plan) {
    <div class="stack plan" aria-busy={@shown.is_stale}>
      <p role="status">{summary(plan)}</p>
      if not plan.steps.is_empty() {
        // A new plan starts on its first page.
        <StepTable
          plan={plan}
          key="{plan.budget} {plan.both_cases} {@times_gathered}"
          on.gather={await gather(plan, value)}
        />
      }
    </div>
  }
}

fn summary(plan: Plan) -> Text {
  outcome = if plan.steps.last() is some(last) {
    "{counted(last.total_characters)} would complete {last.total_requests.with_commas()} of {plan.considered.with_noun("request", "requests")}."
  } else if plan.considered == 0 {
    "Nothing is left to complete."
  } else {
    "Nothing fits, since each request needs more than {counted(plan.budget)}."
  }

  "{outcome} That leaves {plan.unused} of the budget unused."
}

data StepRow {
  number: Size,
  characters: List<Char>,
  completes: Int,
  total_characters: Int,
  total_requests: Int,
}

StepRow is fields.Fields

// `on.gather` is given how many of the first steps to add to the next release.
view StepTable(plan: Plan, on.gather: Size) {
  live columns = [
    data_table.column("characters", "Step", sortable: false, cell_class: "wrap"),
    data_table.column("completes", "Completes", sortable: false, cell_class: "figure"),
    data_table.column(
      "total_characters",
      "Characters so far",
      sortable: false,
      cell_class: "figure",
    ),
    data_table.column("total_requests", "Requests so far", sortable: false, cell_class: "figure"),
    data_table.actions_column("Actions", width: 150),
  ]
  live rows = List.filled_by(plan.steps.size, i => {
    Step { characters, completes, total_characters, total_requests } = plan.steps[i]
    StepRow { number: i + 1, characters, completes, total_characters, total_requests }
  })

  live table = data_table.table(@rows, row => "{row.number}", @columns)

  <div class="row">
    <GatherButton on.gather={await on.gather(plan.steps.size)}>"Add the whole plan"</GatherButton>
    <CopyButton
      label="Copy the plan"
      characters={plan.steps.flat_map(step => copy step.characters)}
    />
  </div>
  <data_table.Table table={@table} label="Steps">
    view cell(row, field) {
      match field {
        "characters" => <div class="placed">
          <span class="muted number">"{row.number}"</span>
          <Tiles
            class="compact"
            characters={row.characters}
            tone={:missing}
            limit={row.characters.size}
          />
        </div>
        "completes" | "total_characters" | "total_requests" => "{@table.cell_text(row, field)}"
        else => <GatherButton
          on.gather={await on.gather(row.number)}
          class="small"
          aria-label="Add up to here, step {row.number}"
        >
          "Add up to here"
        </GatherButton>
      }
    }
  </data_table.Table>
  if @table.page_count > 1 { <data_table.Footer table={@table}/> }
}

view GatherButton(on.gather, children: view(), ...button) {
  var last_refusal: calls.CallError? = none

  <button
    on.click={
      // The second half of a double click mustn't get past a warning, or clear it.
      if event.click_count > 1 and @last_refusal is some(refusal) { fail refusal }
      @last_refusal = none
      await on.gather() catch refusal {
        @last_refusal = refusal
        fail refusal
      }
    }
    ...
  >
    <Icon name={icons.plus}/>
    children()
  </button>
}
