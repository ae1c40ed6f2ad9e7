// The characters to draw next, for a budget.
import calls
import fields
import icons { Icon }
import json
import extra/data_table
import ../../src/planning { Budget, Step }
import ../../src/plans { Plan }
import ./copy_button { CopyButton }
import ./plan_gatherer { NoteAsShown, plan_gatherer }
import ./tiles { Tiles, counted }

// Code can't name a type's message, so this gets Budget's by having it refuse 0, at build time.
const budget_message = refusal_of("0")

fn refusal_of(budget: Str) -> Text {
  _ = json.decode<Budget>(budget) catch refusal { return "{refusal.reason}" }
  panic("it was accepted")
}

// `budget` is as it was typed.
pub view PlanSection(
  font_id: Text,
  gatherer: plan_gatherer,
  edit budget: Text,
  edit both_cases: Bool,
) {
  live allowed = read_budget(@budget)

  <div class="row plan-choices">
    <label>
      "Budget"
      <input
        name="budget"
        aria-label="Budget"
        aria-invalid={if @allowed is none { "true" }}
        inputmode="numeric"
        autocomplete="off"
        data-never-store=""
        value={edit @budget}
      />
      <small>"Characters to draw"</small>
    </label>
    <label class="end">
      <input type="checkbox" role="switch" checked={edit @both_cases}/>
      "Both cases"
    </label>
  </div>
  if @allowed is some(number) {
    <LivePlan font_id={font_id} gatherer={gatherer} budget={number} both_cases={@both_cases}/>
  } else {
    <p class="alert danger" role="alert">{budget_message}</p>
  }
}

fn read_budget(typed: Str) -> Budget? { Budget.of(try typed.trim().parse_digits(10)) }

// The query is here and not in the screen, so the other sections never wait for it.
view LivePlan(font_id: Text, gatherer: plan_gatherer, budget: Budget, both_cases: Bool) {
  live latest = Server.plans.for_font(font_id, budget, both_cases)
  live shown = calls.keep_previous(@latest)

  if @latest is some(plan) { <NoteAsShown gatherer={gatherer} plan={plan}/> }
  if @latest.failure is some(error) {
    <p class="alert danger" role="alert">{error.message}</p>
  } else if @shown.value is some(plan) {
    <div class="stack plan" aria-busy={@shown.is_stale}>
      <p role="status">{summary(plan)}</p>
      if not plan.steps.is_empty() {
        // A new plan starts on its first page.
        <StepTable
          gatherer={gatherer}
          plan={plan}
          key="{plan.budget} {plan.both_cases} {gatherer.times_gathered}"
        />
      }
    </div>
  }
}

fn summary(plan: Plan) -> Text {
  outcome = if plan.steps.last() is some(last) {
    "{counted(last.total_characters)} would complete {last.total_requests.with_commas()} of {plan.considered.with_noun("request", "requests")}."
  } else if plan.considered == 0 {
    "Nothing is left to complete."
  } else {
    "Nothing fits, since each request needs more than {counted(plan.budget)}."
  }

  "{outcome} That leaves {plan.unused} of the budget unused."
}

data StepRow {
  number: Size,
  characters: List<Char>,
  completes: Int,
  total_characters: Int,
  total_requests: Int,
}

StepRow is fields.Fields

view StepTable(gatherer: plan_gatherer, plan: Plan) {
  live columns = [
    data_table.column("characters", "Step", sortable: false, cell_class: "wrap"),
    data_table.column("completes", "Completes", sortable: false, cell_class: "figure"),
    data_table.column(
      "total_characters",
      "Characters so far",
      sortable: false,
      cell_class: "figure",
    ),
    data_table.column("total_requests", "Requests so far", sortable: false, cell_class: "figure"),
    data_table.actions_column("Actions", width: 150),
  ]
  live rows = List.filled_by(plan.steps.size, i => {
    Step { characters, completes, total_characters, total_requests } = plan.steps[i]
    StepRow { number: i + 1, characters, completes, total_characters, total_requests }
  })

  live table = data_table.table(@rows, row => "{row.number}", @columns)

  <div class="row">
    <GatherButton gatherer={gatherer} plan={plan} step_count={plan.steps.size}>
      "Add the whole plan"
    </GatherButton>
    <CopyButton
      label="Copy the plan"
      characters={plan.steps.flat_map(step => copy step.characters)}
    />
  </div>
  <data_table.Table table={@table} label="Steps">
    view cell(row, field) {
      match field {
        "characters" => <div class="placed">
          <span class="muted number">"{row.number}"</span>
          <Tiles
            class="compact"
            characters={row.characters}
            tone={:missing}
            limit={row.characters.size}
          />
        </div>
        "completes" | "total_characters" | "total_requests" => "{@table.cell_text(row, field)}"
        else => <GatherButton
          gatherer={gatherer}
          plan={plan}
          step_count={row.number}
          class="small"
          aria-label="Add up to here, step {row.number}"
        >
          "Add up to here"
        </GatherButton>
      }
    }
  </data_table.Table>
  if @table.page_count > 1 { <data_table.Footer table={@table}/> }
}

view GatherButton(
  gatherer: plan_gatherer,
  plan: Plan,
  step_count: Size,
  children: view(),
  ...button,
) {
  <button on.click={await gatherer.gather(plan, step_count, event.click_count)} ...>
    <Icon name={icons.plus}/>
    children()
  </button>
}
