# How the library works

[pending.stet](../pending.stet) has the calls, and leaves the work to these folders. The *remote* is the confirmed tree, and the *goal* is the current one. An item on the remote is *kept* if the goal has its id as the same type, and is *doomed* if not. A kept item in a doomed folder is *stranded* until it's moved out.

## trees/ serves every call

| Module | What it has |
|-|-|
| item, operation, refusal | The plain types that a client sees |
| names | When two names are the same |
| tree | A tree and its rules. Its parts are tree_changes, tree_walks and tree_lemmas |
| differences | The ids that the two trees disagree on |

## waits/ serves both the list and the asks

| Module | What it has |
|-|-|
| sides | How one item differs between the remote and the goal |
| task | The placing of an item, or its removal |
| needs | The operations that an item needs, and what its task waits for |
| chain | A wait, and a chain of them that may close into a cycle |
| ways_out | The operations that break a cycle |
| temporary_names | How a temporary name is spelled, and how one is recognized |

## list/ serves `plan`

| Module | What it has |
|-|-|
| planner | Runs the tasks on a copy of the remote, and so makes the list |
| audit | Replays a list, knowing nothing of how it was made |

## asks/ serves `ask_for_work`, the reports and the retries

Start with agenda. It and all that it keeps are dropped at each edit. What's under way and what's set aside last.

| Module | What it has |
|-|-|
| under_way | The jobs that have been handed out, and what would clash with them |
| set_aside | The operations that have failed |
| scene | Those two and both trees, as an agenda reads them |
| agenda | Looks at one item after another, to find the next operation |
| queue, parked | The items that are to be looked at, and those that wait for a report or a change |
| priority, turn | Whether deletes go last or first, and which operations a look may find |
| leftovers | What's left in each doomed folder |
| cycle_watch, suspects | The cycles that are known, and where the next search starts |
| cycles, upstream | The search for cycles, and what lets it stop early |
| groups | Which waits are on any cycle, for listing what's set aside |

## for_proofs/ is never built

| Module | What it has |
|-|-|
| gap | Which operations are still needed, in exact words |
| clash | When two operations clash, in exact words |
| counting | A lemma for showing that loops end |

Nor is any file built whose name ends in `_lemmas`. gap and clash say again what waits/ and under_way work out. That's on purpose: the code is proved against them, so one slip mustn't change both.

## Where the tests are

A module's own tests are beside it, and those of the whole library are in [tests/](../tests). They're checked against the slow remote in model.tests, and the two judges in tests/, which stay apart from the code for the same reason. The Rust tests are in hosts/rust/tests, where speed/main.rs says which file a new test of speed goes in. The scripts in test/ run those, and the examples in the main README.md.
