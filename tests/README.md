# Where a test goes
**tests/ holds what `stet test` runs, and test/ holds scripts.** Stet fixes both names. A test is unoptimized and has no real threads, so it suits small runs. A script is a program with a `main`, which is built and run on the host, so it suits large runs and anything that needs real threads or measures memory.

| To check | Put it in | Run it with |
|-|-|-|
| One module, by its private parts | The .tests file beside it in machine/ | `stet test` |
| What `run` returns or refuses | kilocore.tests | `stet test` |
| A small run whose figures you worked out from MACHINE.md | Its subject's file in tests/by_hand/ | `stet test` |
| Random runs, against the plain machine | Its subject's file in tests/agreement/ | `stet test` |
| A large run, real threads or the host's memory | A script in test/ | `stet test --scripts` |
| A time, or a run that takes over a minute | A script in slow/ | `stet build slow/gather.stet -o tmp/slow && tmp/slow`, on a quiet host |

The modules in this folder are the helpers that all of those share.

| Module | What it has |
|-|-|
| model.stet | The plain machine, which steps every core through every cycle. It shares no code with the package, and has to stay that way |
| experiments.stet | Random programs, delays and input |
| outcomes.stet | An experiment's report or fault, from the package or from the plain machine |
| restless.stet | A scheduler that changes groups and engines at random |
| sources.stet | `bytes_of`, for assembly that's written with a slash between lines |
| setups.stet | `program_of` and `crew_of`, for the tests in machine/ |
| summaries.stet | `summary_of`, for the figures by which most tests know a run |
| trials.stet | Large runs that test/ and slow/ share, each with its answer |
| costs.stet | Ways to measure time and memory on the host |
