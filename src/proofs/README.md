# A way into the proofs
Nothing in this folder runs. The claims about one curve, sale or contract are beside their code, in
curve.stet, earning.stet and contract.stet. The files here are about the books as a whole.

The argument has three steps, so read the files in this order.

**1. Say what the figures have to be,** from a contract's terms and its line's curves alone.

| File | Begin at | What it says |
|-|-|-|
| figures.stet | `Terms.calls_for` | What each month's close has to post to one contract |
| refits.stet | `refits_among` | Which curves count as a contract's refits, and that an upload changes none in a month whose close has begun |

**2. Show that the stored books always have those figures.** Each of these is true of empty books,
and `State.rules`, in ../state/rules.stet, has it proved that every route and job keeps it true.

| File | Begin at | What it says |
|-|-|-|
| progress.stet | `has_right_figures` | However far the closes have got, each contract has just the figures that it should |
| books.stet | `totals_add_up`, `has_curves_in_force` | A month's totals are those of its contracts, and each contract has the curve in force at its sale |

**3. Draw the conclusions** that the project's README.md lists.

| File | Begin at | What it says |
|-|-|-|
| cents.stet | `close_leaves_none_out` | No contract is left out, and no cent is lost or counted twice |
| reruns.stet | `any_run_gives_the_same_figures` | An interrupted close gives the figures of an uninterrupted one |
| amounts.stet | `line_due` | What each row of the rollforward has to show |
| balances.stet | `every_row_balances` | Those rows balance, agree with the schedules, and are fixed once their month's close begins |
| tally.stet | `Tally.adds_up` | The steps by which `report`, in ../rollforward.stet, is proved to give those rows |

## Adding a kind of change
Besides those of step 2, `State.rules` asks each change for `keeps_entries_due` (reruns.stet) and
`keeps_begun_months` (balances.stet). Both say that it leaves alone any month whose close has begun.

Follow `record_curve`, in ../curve_routes.stet. It claims those two and `has_right_figures`, and
ends by citing a lemma for each. Such a lemma is named for the change and what it keeps, as in
`curve_keeps_figures`, and is in the file that defines what's kept.
