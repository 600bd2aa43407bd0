# Cooperative Financial Health Bands

This program helps the treasurer of a savings cooperative to explain its health at the annual meeting.
It checks that the year's closing totals balance, and grades them against the ratio targets of a board
or a federation. It then finds how much of a remedy, such as selling equipment, would earn a better
band, and shows every other band that would move. It is a Stet library with a small command.

## Running it

Build the command, and go to the example, whose figures and targets are made up:

    stet release -o out/bands
    cd example

`grade` prints the total under each heading, which is cut off here, and then the ratios and bands:

```console
$ ../out/bands grade policy.json totals.csv | tail -n 12
Measure                     UGX       Out of   Ratio  Band
Reserves to assets   43,750,000  500,000,000   8.75%  Weak
Cash to savings      42,000,000  320,000,000  13.13%  Weak
Loans overdue        17,400,000  390,000,000   4.46%  Strong
Loans to assets     390,000,000  500,000,000  78.00%  Strong
Return on assets     10,750,000  500,000,000   2.15%  Fair
Dividend rate        12,500,000   93,000,000  13.44%  Strong

Overall band: Weak
The measures average Fair.
Reserves to assets is critical and does not reach Fair, so the overall band is at most Weak.
Cash to savings is critical and does not reach Fair, so the overall band is at most Fair.
```

`find` works out the least amount of a remedy that brings a measure to a band, or to a better one:

```console
$ ../out/bands find policy.json totals.csv sell-equipment.json --measure "Cash to savings" --band Fair
Remedy: Sell spare equipment at 80% of its book value
It takes UGX 7,500,000 to bring Cash to savings to Fair.

Journal entry      Debit     Credit
Cash           6,000,000
Losses         1,500,000
Equipment                 7,500,000

Measure             Before   After  Band
Reserves to assets   8.75%   8.78%  still Weak
Cash to savings     13.13%  15.00%  Weak -> Fair (helped)
Loans overdue        4.46%   4.46%  still Strong
Loans to assets     78.00%  78.23%  still Strong
Return on assets     2.15%   1.86%  Fair -> Weak (harmed)
Dividend rate       13.44%  13.44%  still Strong

Overall band: still Weak
The measures average Fair.
Reserves to assets is critical and does not reach Fair, so the overall band is at most Weak.
```

Without `--measure`, `find` aims at the overall band. `trial` shows what an amount of your own would
do, and `plan` takes several remedies in turn, as [this report](test/expected/plan.txt) shows:

    ../out/bands find policy.json totals.csv retain-surplus.json --band Fair
    ../out/bands trial policy.json totals.csv retain-surplus.json --amount 5,000,000
    ../out/bands plan policy.json totals.csv plan.json

A band can rise and then fall again, so a larger amount than the one found isn't always enough. Bands
can also improve as the assets shrink, so a report warns where `Total equity` falls and ends at zero
or less.

The exit code is 0 for a report, even one that says that no amount is enough. It is 1 if the totals
don't balance, 2 for any other mistake in the input, and 3 if the report couldn't be written.

## How the overall band is reached

1. **Each measure gets the best band whose target its ratio meets,** without any rounding. It gets the
   lowest band if it meets none, or if its denominator is negative. A ratio whose denominator is zero
   is undefined, and has no band.
2. **Those bands are averaged by the measures' weights.** The average goes to the nearest band, and a
   tie goes to the lower. Undefined ratios are left out, even where that raises the average. If all
   are undefined, there is no overall band.
3. **A critical measure that fails holds the overall band down to its ceiling.** It fails if it doesn't
   reach the band that it needs, or is undefined. If several fail, the lowest ceiling counts.

In the example, count Distressed as 0, Weak as 1, Fair as 2 and Strong as 3. Reserves to assets has a
weight of 2, so the measures have 14 points over a weight of 7, and average Fair. But that measure is
critical and misses Fair, so its ceiling makes the overall band Weak.

## The files

### Closing totals

The totals ([totals.csv](example/totals.csv)) are a trial balance, saved from a spreadsheet as
"CSV UTF-8". The columns are Account, Heading, Debit and Credit, and amounts are whole shillings. Leave
out any row of totals.

### The policy

The policy ([policy.json](example/policy.json)) lists the report `headings` by section, the
`bands` from best to worst, and the `measures`. A measure has a `name` and these fields:

| Field | Meaning |
|-|-|
| `numerator`, `denominator` | These list the headings to add up. A leading minus subtracts one. These may be used too: `Total assets`, `Total liabilities`, `Total income`, `Total expenses`, `Net surplus`, and `Total equity`, which includes the net surplus. No heading may be counted twice. |
| `targets` | Each band has `at_least`, `at_most` or both, in percent with up to two places. |
| `weight` | This is how much the measure counts in the average. The default is 1. |
| `critical` | This is optional. Unless the measure reaches the band that it `needs`, the overall band is at most `ceiling`. A rule that needs the lowest band, or whose ceiling is the best, is refused. So is one whose measure has no target for the band that it needs, nor for any better one. |

A policy may also mark headings, as [this one](test/marked/policy.json) does. The marks change only how
far a remedy may go.

- `"deductions": ["Allowance"]` lists headings that normally stand on the other side from their section,
  such as a loan loss allowance. A deduction holds only what stands on that other side, and sets no
  limit on a remedy that adds to it. It keeps its section's sign, so an allowance is printed as a
  negative asset, and a ratio writes `"-Allowance"` to get a positive figure.
- `"surplus_heading": "Undistributed"` names the equity heading that the year's surplus will be closed
  into, which can't be a deduction. It holds its own balance plus `Net surplus`, or nothing if that sum
  is below zero. To retain surplus, [debit it and credit reserves](test/marked/retain.json). A remedy
  that debits it can't also name an income or an expense heading.

### A remedy

A remedy is a journal entry whose amount is left open. This is
[sell-in-millions.json](example/sell-in-millions.json):

```json
{
  "name": "Sell spare equipment at 80% of its book value",
  "debit": {"Cash": 80, "Losses": 20},
  "credit": {"Equipment": 100},
  "at_most": 20000000,
  "round_to": 1000000
}
```

Each heading has a whole percentage of the amount. The sides have to be equal, and either they come to
100% each or one line is 100%. A remedy can't take more from a heading than that holds, so post a loss
to an expense heading and a gain to an income heading. A sale at a gain might debit Cash 120 against
Equipment 100 and Other income 20.

The last two fields are optional, and are in whole shillings. `at_most` limits the amount. With
`round_to`, `find` gives the exact amount, rounds it up to a multiple, and shows what that sum would
do. If the next multiple isn't available, or would miss the goal, the report keeps the exact amount and
says why. An amount that you give yourself is never rounded.

### A plan

A plan ([plan.json](example/plan.json)) has a `name` and a list of one or more `steps`. Each step has a
`remedy`, written as above, and either an amount or a goal:

- An `amount` is a whole number of shillings, as in `"amount": 5000000`.
- A goal is a `band` with a `measure`, as in `"measure": "Cash to savings", "band": "Fair"`, or a `band`
  alone for the overall band. The step takes the sum that `find` gives, which may be nothing. If no
  amount is enough, it takes all that's available, or nothing if there is no limit, and the plan goes on.

Each step starts from the figures that the earlier ones left, and an `at_most` limits its own step
alone. The report shows each step and then the whole plan. It ends by saying which goals the final
figures meet, since a later step may undo a goal or finish it.

A plan is refused, with the step's number, if `trial` or `find` would refuse that step. It is also
refused if a step names income or expenses after an earlier one debits the surplus heading. So put
provisions and sales before you hand out the surplus.

## Limits

- A deduction isn't tied to the asset that it's set against, so an allowance can exceed the loans.
- Accounts whose names differ only in case count as different accounts. So a row that's typed again in
  capitals is added in, where an exact repeat is refused.
- A goal whose measure has no target for that band, nor for any better one, isn't refused. It's out of
  reach like any other, so `find` says that no amount is enough, and a plan's step takes all that's
  available.
- A search for the overall band takes no longer for large amounts, but its time grows with the square
  of the number of measures.
- An overflow stops the program, and never gives a wrong figure.

## The library

Another Stet program adds this folder with `stet add FOLDER coop/bands`. [bands.stet](bands.stet) has
all that it can call, and the command uses nothing else. None of it opens a file or prints.

```stet
import coop/bands { Books, Goal, PlanTrial, Trial }

// The Trial has the grades before and after, and the effect on each measure.
pub fn mend_reserves(policy_json: Str, totals_csv: Str, remedy_json: Str) -> Trial? {
  policy = bands.read_policy(policy_json)
  accounts = bands.read_accounts(totals_csv, policy.chart)
  books = Books(policy.chart, accounts)  // May fail with Unbalanced.
  remedy = bands.read_remedy(remedy_json, policy.chart)
  goal = Goal { measure: "Reserves to assets", band: "Fair" }
  amount = try bands.amount_needed(policy, books, remedy, goal)
  bands.try_remedy(policy, books, remedy, amount)
}

// The PlanTrial has a Trial for each step, the final figures, and which goals they meet.
pub fn follow_plan(policy_json: Str, totals_csv: Str, plan_json: Str) -> PlanTrial {
  policy = bands.read_policy(policy_json)
  books = Books(policy.chart, bands.read_accounts(totals_csv, policy.chart))
  bands.try_plan(policy, books, bands.read_plan(plan_json, policy.chart))
}
```

`Goal { band: "Fair" }` is a goal for the overall band. `amount_needed` always returns the exact amount,
while `search_report`, `try_plan` and `plan_report` round by the Remedy's `round_to`. `read_plan` checks
each step's form, and `try_plan` and `plan_report` check the rest, and fail with an InputError.

A caller can also build its values by hand. Accounts name their headings, so they suit any policy that
has those, but Books, a Remedy and a Formula each belong to one Chart. The program stops if a call is
given a Policy, Books and a Remedy whose charts differ, or an account whose heading isn't in the chart.
It also stops if a Chart or a Remedy breaks the rules above on the surplus heading or on 100%. Nothing
checks that a Policy built by hand makes sense, or that `Formula.ratio` gets its own chart's books.

## What's proved

`stet prove` shows that these rules hold of the code in src/, whenever it gives an answer.

- **The figures balance.** Accounts are accepted exactly when their debits equal their credits, and no
  others can be graded. Each heading is the sum of its accounts, and each total is the sum of its
  headings. Assets equal liabilities plus equity, before and after any remedy.
- **An accepted policy means what its decoded JSON says.** No numerator or denominator counts a heading
  twice, and the surplus heading and the critical measures keep the rules above. Some percentage passes
  each critical measure, though whether real figures could give it isn't checked.
- **The bands follow the three steps above,** and marking a heading changes no grade.
- **A remedy posts its amount to the shilling,** as one line or as each side's total, and every line is
  less than a shilling from its percentage. One that debits the surplus heading leaves `Net surplus` as
  it was, and one that names only equity headings leaves both that and `Total equity`.
- **No remedy or plan overdraws a heading,** or deepens an overdraft, except that the surplus heading
  may go as far below zero as `Net surplus` covers. An amount is refused exactly when it is above
  `at_most`, or its exact percentage would take more from a heading than that holds.
- **The amount found is available, is enough, and is the least.** If none is found, no available amount
  would do. It goes up to the next multiple of `round_to`, unless it is one already, or that sum isn't
  available or would miss the goal.
- **Each step of an accepted plan takes the sum described above,** from the figures that the one before
  it left. The report calls a goal met exactly when the final figures reach it.
- **Every move is printed.** A trial, a search or a step that takes something, and a whole plan each
  show every measure's band before and after, with "helped" or "harmed", and the overall band. A warning
  follows exactly when `Total equity` falls and ends at zero or less. A grade's report gives its overall
  band, and a search's gives the exact amount and any rounded sum.

## What's only tested

- Reading the files is only tested. So is refusing a faulty policy, remedy or plan, beyond the rules
  above, and accepting a sound one.
- A report is proved to start from the right journal entry, but writing that out as lines is only
  tested, and so is which lines get the odd shillings.
- The rest of a report is only tested. That includes a grade's tables, the percentages, digits and
  explanations, the warning's words, the measure that a goal's lines name, the order of a plan's steps,
  the layout, and that nothing more is printed.
- The command's options and exit codes are only tested, as are bands.stet, which passes each call on to
  src/, and the `effects` of a whole plan.
- That the largest amounts don't overflow is only tested.

`stet test --scripts` runs the tests. Those in src/command_tests/ run all four commands on fixed
examples and on generated cooperatives. They compare the generated ones' reports with a plain model,
src/model.tests, that shares no code with the program.

[NOTES.md](NOTES.md) has the rules that must always hold, and the finer ones that this page leaves out.
