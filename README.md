# Cooperative Financial Health Bands

A Stet library, with a small command, for the treasurer of a savings cooperative. It checks that the
year's closing totals balance, grades them against a board's or a federation's ratio targets, finds
how much of a remedy would bring one measure, or the overall band, to a better band, and shows every
other band that would move. A plan does the same for several remedies in turn.

## Running it

    stet release -o out/bands
    cd example
    ../out/bands grade policy.json totals.csv
    ../out/bands trial policy.json totals.csv retain-surplus.json --amount 5,000,000
    ../out/bands find policy.json totals.csv sell-equipment.json --measure "Cash to savings" --band Fair
    ../out/bands find policy.json totals.csv retain-surplus.json --band Fair
    ../out/bands plan policy.json totals.csv plan.json

`grade` prints the headings, ratios and bands. `trial` shows what a given amount would do. `find`
works out the least amount that reaches the band, or a better one:

    Remedy: Sell spare equipment at 80% of its book value
    It takes UGX 7,500,000 to bring Cash to savings to Fair.

    Journal entry      Debit     Credit
    Cash           6,000,000
    Losses         1,500,000
    Equipment                 7,500,000

    Measure             Before   After  Band
    Reserves to assets   8.75%   8.78%  still Weak
    Cash to savings     13.13%  15.00%  Weak -> Fair (helped)
    Loans overdue        4.46%   4.46%  still Strong
    Loans to assets     78.00%  78.23%  still Strong
    Return on assets     2.15%   1.86%  Fair -> Weak (harmed)
    Dividend rate       13.44%  13.44%  still Strong

    Overall band: still Weak
    The measures average Fair.
    Reserves to assets is critical and does not reach Fair, so the overall band is at most Weak.

Without `--measure`, `find` aims at the overall band, with its usual weights and ceilings. That band
may rise and then fall again, so a larger amount than the one that's found isn't always enough. The
search takes no longer for large amounts, but its time grows with the square of the number of measures.

`plan` takes [a plan's](#plans) steps in order. For each it prints what `trial` or `find` would, on the
figures so far. Then it compares the supplied figures with the final ones, with a journal entry of
each heading's net change, and ends with a line for each goal
([the whole report](test/expected/plan.txt)):

    Step 1's goal, Cash to savings at Fair, is met.
    Step 2's goal, the overall band at Fair, is met.

A later step may undo a goal or finish it, so the final figures decide those lines.

Bands can improve as the assets shrink. So where `Total equity` falls and ends at zero or less, even if
it began there, a line follows the overall band's reasons:

    Warning: Total equity falls from UGX 30,000,000 to UGX 0, so the members would own nothing.

`trial`, `find`, a plan's step and the whole plan each go by the figures that their own table compares.
The warning changes no amount, band or exit code.

The exit code is 0 for a report, even one that says that no amount is enough, 1 if the totals don't
balance, 2 for any other mistake in the input, and 3 if the report couldn't be written. An option
that's given twice is such a mistake, even with the same value. To aim at two measures, write a plan.

## The files

The figures and targets in example/ are made up, and are no regulator's.

**Closing totals** ([totals.csv](example/totals.csv)) are a trial balance, saved from a spreadsheet
as "CSV UTF-8". The columns are Account, Heading, Debit and Credit, and amounts are whole shillings.
Leave out any row of totals.

**The policy** ([policy.json](example/policy.json)) lists the report `headings` by section, the
`bands` from best to worst, and the `measures`. A measure has a `name` and these fields:

| Field | Meaning |
|-|-|
| `numerator`, `denominator` | Headings to add up. A leading minus subtracts one. These may be used too: `Total assets`, `Total liabilities`, `Total income`, `Total expenses`, `Net surplus`, and `Total equity`, which includes the net surplus. No heading may be counted twice. |
| `targets` | For each band, `at_least`, `at_most` or both, in percent with up to two places. A ratio gets the best band whose target it meets, or else the lowest. |
| `weight` | How much it counts in the average that gives the overall band. The default is 1. |
| `critical` | Optional. Unless the measure reaches the band that it `needs`, the overall band is at most `ceiling`. A rule that needs the lowest band, or whose ceiling is the best, is refused. So is one whose measure has no target for the band that it needs, nor for any better one. |

A policy may also mark some of its headings, as [this one](test/marked/policy.json) does:

```json
"deductions": ["Allowance"],
"surplus_heading": "Undistributed"
```

- `deductions` are headings, of any section, that normally stand on the other side from their section,
  such as a loan loss allowance. A deduction holds its balance on that other side, so an asset
  deduction holds its credit balance. On its section's usual side it holds nothing. A remedy may use it
  up only as far as it holds, and it sets no limit on a remedy that adds to it.
- `surplus_heading` is the equity heading that the year's surplus will be closed into. It can't also
  be a deduction. It holds its own balance plus `Net surplus`, or nothing if that sum is below zero. So
  to retain surplus, [debit it and credit reserves](test/marked/retain.json), which may leave the
  heading itself below zero. A remedy that debits it can't also name an income or an expense heading.

Both fields change only how far a remedy may go. Every heading is printed, and counts in ratios and
totals, with its section's sign, marked or not. So an allowance is printed as a negative asset, and a
ratio writes `"-Allowance"` to get it as a positive figure.

**A remedy** ([sell-equipment.json](example/sell-equipment.json)) is a journal entry whose amount is
left open. It gives the headings to `debit` and to `credit`, each with a whole percentage of that
amount, and may limit the amount with `at_most`, or have it [rounded up](#round-sums) with `round_to`.
It can't take more from a heading than that holds, so post a loss to an expense heading, and a gain to
an income heading.

The amount has to show in the entry, so a remedy is refused unless its sides come to 100% each, or one
of its lines is 100%. A sale at a gain might debit Cash 120 against Equipment 100 and Other income 20.

Odd shillings are placed by taking the lines as they're printed, with debits before credits, and each
in the policy's order of headings. After each line, the debits less the credits so far are their exact
share of the amount, rounded down. So a line or a side of 100% is the amount exactly.

[NOTES.md](NOTES.md) has the choices that were made where the spec is silent.

## Round sums

A remedy's optional `round_to` is a JSON number of whole shillings, from 1 up to the largest amount.
This is [example/sell-in-millions.json](example/sell-in-millions.json):

```json
{
  "name": "Sell spare equipment at 80% of its book value",
  "debit": {"Cash": 80, "Losses": 20},
  "credit": {"Equipment": 100},
  "at_most": 20000000,
  "round_to": 1000000
}
```

`find` still gives the exact amount, for a measure or for the overall band, and then rounds it up to
the next multiple:

    It takes UGX 7,500,000 to bring Cash to savings to Fair.
    Rounded up, that is UGX 8,000,000.

The journal entry and all that follows are those of the rounded sum, and a plan's step takes that sum.
Nothing is rounded if the amount is already a multiple, if nothing is needed, or if no amount is
enough. Nor is an amount that you give yourself, to `trial` or in a step.

The next multiple may be more than is available, or may go so far that it misses the goal. Then the
report and the step keep the exact amount, and one of these lines says why. No later multiple is tried,
but a smaller `round_to` may still fit.

    That is not rounded, since UGX 8,000,000 is more than the UGX 7,900,000 available.
    That is not rounded, since UGX 8,000,000 would not bring Loans to assets to Strong.

## Plans

A plan has a `name` and one or more `steps`. This is [example/plan.json](example/plan.json):

```json
{
  "name": "Back to Fair",
  "steps": [
    {
      "remedy": {
        "name": "Sell spare equipment at 80% of its book value",
        "debit": {"Cash": 80, "Losses": 20},
        "credit": {"Equipment": 100},
        "at_most": 20000000
      },
      "measure": "Cash to savings",
      "band": "Fair"
    },
    {
      "remedy": {
        "name": "Retain surplus instead of paying it out as dividends",
        "debit": {"Proposed dividends": 100},
        "credit": {"Reserves": 100}
      },
      "band": "Fair"
    }
  ]
}
```

A step has a `remedy`, and one of these:

- An `amount`, which is a whole number of shillings, as in `"amount": 5000000`.
- A goal, which is a `band` with a `measure`, or without one for the overall band. The step takes the
  least amount that reaches it, which may be nothing, [rounded up](#round-sums) as `find` would. If no
  amount is enough, it takes all that's available, or nothing if the remedy has no limit, and the plan
  goes on.

Each step starts from the figures that the earlier ones left, so what a heading or the year's surplus
holds is worked out afresh. An `at_most` limits its own step alone.

A plan is refused, with a message that names the step, if:

- a step's `amount` is more than is available at that step;
- a step has both an amount and any part of a goal, or has neither an amount nor a band;
- `trial` or `find` would refuse a step's remedy, measure or band;
- a step names an income or an expense heading after an earlier step's remedy debits the surplus
  heading, whatever their amounts. So put provisions and sales before you hand out the surplus.

## Limits

- A deduction isn't tied to the asset that it's set against, so an allowance can exceed the loans.
- Accounts whose names differ only in case count as different accounts. So a row that's typed again in
  capitals is added in, where an exact repeat is refused.
- A goal whose measure has no target for that band, nor for any better one, isn't refused. It's out of
  reach like any other, so `find` says that no amount is enough, and a plan's step takes all that's
  available.

## The library

Another Stet program adds this folder with `stet add FOLDER coop/bands`. [bands.stet](bands.stet) has
all that it can call, and the command uses nothing else. None of it opens a file or prints.

```stet
import coop/bands { Books, Goal, PlanTrial, Trial }

// The Trial has the grades before and after, and the effect on each measure.
pub fn mend_reserves(policy_json: Str, totals_csv: Str, remedy_json: Str) -> Trial? {
  policy = bands.read_policy(policy_json)
  accounts = bands.read_accounts(totals_csv, policy.chart)
  books = Books(policy.chart, accounts)  // May fail with Unbalanced.
  remedy = bands.read_remedy(remedy_json, policy.chart)
  goal = Goal { measure: "Reserves to assets", band: "Fair" }
  amount = try bands.amount_needed(policy, books, remedy, goal)
  bands.try_remedy(policy, books, remedy, amount)
}

// The PlanTrial has a Trial for each step, the final figures, and which goals they meet.
pub fn follow_plan(policy_json: Str, totals_csv: Str, plan_json: Str) -> PlanTrial {
  policy = bands.read_policy(policy_json)
  books = Books(policy.chart, bands.read_accounts(totals_csv, policy.chart))
  bands.try_plan(policy, books, bands.read_plan(plan_json, policy.chart))
}
```

`Goal { band: "Fair" }`, with no measure, is a goal for the overall band. `read_plan` checks each
step's form and remedy. `try_plan` and `plan_report` check the rest, even of a Plan that's built by
hand, and fail with an InputError.

`search_report`, `try_plan` and `plan_report` round by a Remedy's `round_to`, which is 1 by default.
`amount_needed` always returns the exact amount.

A caller can also build a Policy, Accounts, a Remedy and a Plan directly. Accounts name their headings,
so they suit any policy that has those. Books, a Remedy and a Formula each belong to one chart of
headings. The marks are part of the chart, as a Heading's `is_deduction` and the Chart's
`surplus_heading`.

## What's proved

These rules are proved of the code in src/, whenever it gives an answer. What can stop it instead is
listed at the end.

**The figures**

- Accounts are accepted exactly when their debits equal their credits, and each heading is the sum of
  the accounts that name it. Only figures that balance can be graded.
- `Total assets`, `Total liabilities`, `Total income` and `Total expenses` each add up every heading
  of their section once, and no other. `Net surplus` is income less expenses, and `Total equity` is
  the equity headings plus that surplus.
- `Total assets` equals `Total liabilities` plus `Total equity`, before and after any remedy.

**A policy file that's accepted**

- It means what its decoded JSON says. Each heading has the section and the marks that it was given,
  and each measure has its weight, targets and ceiling.
- Each ratio adds and subtracts just the headings and totals that it names. No numerator or
  denominator counts a heading twice, whether by its name or through a total.
- The surplus heading is in equity, and isn't a deduction.
- No critical measure needs the lowest band, or has the best as its ceiling.
- Every critical measure has a target for the band that it needs or a better one, and some percentage
  meets that target. Whether real figures could give that percentage isn't checked.

**Bands**

- A ratio has no band exactly when its denominator is zero. It has the lowest if its denominator is
  negative, or if it meets no target. Otherwise it has the best band whose target it meets, unrounded.
- The average band is the one nearest to the weighted average of the defined ratios' bands, and a
  tie goes to the lower. It's never above the best of those bands, or below the worst.
- The overall band is the average band, or the lowest ceiling of a failed critical measure if that's
  lower. There's none exactly when no ratio is defined.
- Marking a heading as a deduction, or as the surplus heading, changes no grade.

**Remedies**

- The figures balance after any amount of any remedy. It moves each heading by just its line of the
  journal entry, which is less than a shilling from its exact percentage.
- The amount is in the entry to the shilling, as one line or as each side's total. If the sides come to
  100%, each adds up to the amount.
- An amount is refused exactly when it's above `at_most`, or its exact percentage would take more from
  a heading than that holds.
- A remedy never overdraws a heading, or deepens an overdraft. For a deduction, that means using more
  of it than there is. The surplus heading may go below zero, but only as far as `Net surplus` covers.
- A remedy that debits the surplus heading leaves `Net surplus` as it was. One that names only equity
  headings leaves both `Net surplus` and `Total equity` as they were.
- A trial marks a measure as unchanged exactly when its band stays the same, as helped exactly when
  it rises, and as harmed exactly when it falls.

**The amount needed**

- The amount found, for a measure or for the overall band, is available. It reaches the wanted band or
  a better one, and no smaller amount does. If none is found, no available amount would do.
- If it isn't a multiple of `round_to`, it's rounded up to the first multiple above it, unless that sum
  isn't available or would miss the goal. Otherwise it stays exact, so a `round_to` of 1 rounds nothing.

**A plan that's accepted**

- Each step is a trial of its remedy on the figures that the step before left, so they balance after
  every step. The whole plan's entry is the final figures less the supplied ones.
- A step takes its given amount, or the amount found for its goal, after any rounding. If none is
  found, it takes all that's available, or nothing if there's no limit.
- The steps together overdraw no heading, and deepen no overdraft. If any step takes something from the
  surplus heading, that heading and `Net surplus` still come to zero or more at the end.
- A goal is called met exactly when the final figures reach that band or a better one.

**Reports**

- A grade's report has a line with its overall band.
- A trial's report shows every move. Its table has a row for each measure, with its name, its band
  before and after, and "helped" if that rose or "harmed" if it fell. A line gives the overall band
  before and after.
- `find` gives the exact amount under its title, and then the rounded sum if there is one. It shows
  every move for the last of those, unless nothing is needed. If no amount is enough and the remedy has
  a limit above zero, it shows every move for all that's available.
- A plan's report shows every move of each step that takes something, and of the whole plan. It has a
  line that says whether each goal is met.
- `find`, and a plan's step, print the journal entry of the very sum that they take. What's proved is
  that they start from that sum's entry. Writing it out as lines is only tested.
- Wherever those moves are shown, a warning follows the reasons exactly when `Total equity` falls and
  ends at zero or less. So a cooperative whose assets were more than its liabilities never loses that
  without a warning.

## What's only tested

- Decoding JSON, and reading the totals, a remedy and a plan. That includes reading a remedy without
  `round_to` as having 1, and refusing one that has no line or sides of 100%.
- That a sound policy is accepted, and that the other faults in one are refused.
- Which plans are refused, and which step the message names. Only the checks of a step's amount and of
  the order around the surplus heading are proved.
- Every printed journal entry: its headings, sides and amounts, and that the one under "The whole plan"
  is the net change.
- Which lines of an entry get the odd shillings.
- That the lines about a goal, such as "It takes ..." and "Step 1's goal ...", name the right measure.
- The warning's words and sums, and that a grade, or a step that takes nothing, has none.
- The rest of a report: its other amounts, percentages and explanations, the line that says why an
  amount isn't rounded, a grade's tables, and that it says nothing more.
- That a plan's report has its steps in order, and prints each as `trial` or `find` would.
- That a policy file with marks prints the same grade report as it does without them.
- How a table is laid out, how an amount's digits are written, and how a line is shown if a name in it
  has control codes.
- The `effects` of a whole plan, which `try_plan` gives to a calling program.
- bands.stet, which passes each call on to src/.
- The command, which reads its options, passes the files to the library, prints the report and sets the
  exit code.
- That the largest amounts don't overflow.

Besides fixed examples, the tests run all four commands on generated cooperatives, and read back the
printed tables, overall band and reasons. They compare those with a plain model, src/model.tests,
that shares no code with the program. For a remedy, they expect the model's own journal entry, post it,
and expect just the moves and the warning that were printed. For a plan, they do that a step at a time,
retyping the totals after each, and expect the plan's report to agree.

## What stops the program

Overflow stops it. So do these mistakes by a calling program, which are checked at run time:

- giving one of bands.stet's functions a Policy, Books and a Remedy whose charts differ;
- giving Books an account whose heading isn't in its chart;
- building a Chart whose surplus heading isn't in equity, or is a deduction;
- building a Remedy that has neither a line nor sides of 100%;
- building a Remedy that debits the surplus heading and names income or expenses.

A Formula refers to headings by their positions, and a Band is a position too. Nothing checks that
`Formula.ratio` is given the right chart's books, or that a Policy built by hand makes sense, until a
position is out of range.
