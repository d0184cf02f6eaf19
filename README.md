# minigrid

Shares a village battery among a clinic, shops and homes, hour by hour, on a night when it can't
satisfy everyone. It's a library, with a small command that drives it.

    stet build src/minigrid/main.stet -o tmp/minigrid
    tmp/minigrid examples/cloudy_morning.json        # allowances, totals, jobs and battery accounts
    tmp/minigrid --csv examples/cloudy_morning.json  # a row for each meter and hour

It exits with 1 if it printed a plan with a warning, because essentials, the reserve or the
carry-over fall short. A cut in the basic allowances gets no warning. 2 means bad input, and 3 that
the output couldn't be written.

## How it shares
Each step takes what it can over the whole forecast, without touching what earlier steps were given.

1. The clinic's essentials, and then everyone else's.
2. The carry-over: the charge that the operator wants left at the end, for the next night.
3. The basic allowance, for every home, whether or not it asked.
4. Jobs for which spare sun supplies at least half the energy, each in its sunniest safe hours.
5. Extras. A meter has one share, and one more for each of the last seven days that it was cut.
6. The other jobs, if they still fit.

Spare sun is what no allowance uses yet, even if it would have charged the battery for the night.

When steps 1, 3 or 5 run short, every request in every hour is capped at one common level (for
extras, a level for each share). So small requests are met in full, asking for more than that
level gains nothing, and the evening can't leave the dawn dark. Hours with more to give, such as the
sunny ones after the night, go on to a higher level.

## The village file
It's JSON, as in [the example](examples/cloudy_morning.json). Every figure is a whole number, up to
1,000,000,000 for watts and watt-hours.

| Field | Meaning |
|-|-|
| `start_hour` | When the plan begins, from 0 to 23 |
| `solar_wh` | The forecast, with a figure for each hour to plan |
| `battery` | `capacity_wh`, `charge_wh`, `reserve_wh`, `charge_loss_percent`, `discharge_loss_percent` and `standing_loss_w` |
| `inverter_w` | The most that all meters together may draw |
| `carry_over_wh` | The charge to end with, reserve included. If it's left out, the plan may end at the reserve |
| `basic` | The uses that every home is due |
| `meters` | Each has a `name` and a `kind` (`clinic`, `shop` or `home`), and may have `days_cut` (0 to 7), `essential` uses, `extra` uses and `jobs` |

A use is `{"watts": 40, "from": 18, "to": 6}`, and lasts all day if it has no times. A job also has
a `name` and a number of `hours`, and runs once, without a break, between its times.

## As a library
`minigrid.plan` takes a figure for each hour, and does no input or output. Add this folder to your
project with `stet add DIR village/minigrid`, and then:

```stet
import village/minigrid { Battery, Meter, Supply, Village }

fn main() {
  battery = Battery {
    capacity_wh: 1000,
    charge_wh: 700,
    reserve_wh: 200,
    charge_loss_percent: 5,
    discharge_loss_percent: 10,
    standing_loss_w: 0,
  }
  plan = minigrid.plan(Village {
    supply: Supply { battery, inverter_w: 500, solar_wh: [0, 0] },
    basic_wh: [20, 0],
    meters: [
      Meter { name: "Clinic", kind: :clinic, essential_wh: [0, 360], extra_wh: [0, 0] },
      Meter { name: "Bello", kind: :home, essential_wh: [0, 0], extra_wh: [300, 0] },
    ],
  })

  // This prints [0, 90] and then [360, 0]. Bello's evening leaves enough for the clinic.
  for row in plan.allowances { Console.print("{row.map(allowance => allowance.total())}") }
}
```

`village/minigrid/village_file` reads the JSON, and `village/minigrid/report` gives the tables, the
CSV and the warnings. A plan is returned even when essentials are cut, so check `report.warnings`.

## What's proved
These hold for every plan that `minigrid.plan` returns, if the forecast and the losses are as given.
They're claimed in minigrid.stet, and spelled out in src/promises.stet, src/job_rules.stet and
src/harms.stet.

- The allowances never add up to more than the inverter's limit.
- No hour ends with the battery under its reserve, unless it would with nothing switched on. Then
  it ends just as it would have, even if that leaves the clinic dark in the sun.
- In every hour, opening charge + solar = delivered + lost + spilled + closing charge, in whole
  watt-hours. What's delivered is the sum of the allowances. Only a full battery spills, and it
  spills just the spare sun that it didn't need to end full. That leaves one figure for what's lost.
- An essential is only cut if one more watt-hour of it wouldn't fit even with every optional use
  off, and a clinic's only if it wouldn't with other meters' essentials off too. If all the
  essentials fit, all are met.
- The battery ends with the carry-over, or with all that the essentials leave, if that's less. From
  here on, to fit means to leave that too.
- A home's basic allowance is only cut if it wouldn't fit even with no jobs and no extras.
- Within an hour, homes' basic allowances differ by at most 1 Wh. A meter whose essentials are cut
  gets no less than any other of its rank (clinics, or the rest), apart from 1 Wh.
- The plan lists each job that was asked for once, unchanged and under its own meter, and no others.
- A job that is given a start gets its full power for all its hours, within its window.
- A job is only left out if it couldn't be added to the finished plan at any start in its window.
- Jobs have their turns in order of days cut, and then of fewest possible starts. At its turn in
  step 4 or 6, a job runs if any start is safe (and in step 4, at least half on spare sun). It takes
  the one at which spare sun supplies the most of it, then the one with the most sun to spare, then
  the earliest.
- No job could be moved to a safe start where spare sun would supply more of it than the sun that
  essentials and basic allowances leave in its own hours.
- An extra is only cut if one more watt-hour wouldn't fit. Within an hour, a meter whose extra is
  cut gets as much for each of its shares as any other, apart from rounding by 1 Wh.

The report has one proof. It finds as many warnings as there are shortfalls in a plan: one for each
meter that lacks any of its essentials, one if any hour ends under the reserve, and one if the
battery ends under the carry-over. So it finds none exactly when nothing falls short.

### Where the proofs stop
- They begin with a `Village`, and end with a `Plan` and the number of its warnings. They don't
  cover the file or any printed text.
- They take `closing_charge`, in src/battery.stet, as what a battery does in an hour.
- A job's start is the best at its turn. Another order of turns might fit more jobs, or give them
  more sun, and another start might leave more for the extras.
- They compare meters within an hour, and not one hour with another. That the evening can't leave
  the dawn dark, when both want the same kind of use, is only tested.
- They don't say that planning ends, or that it never panics.

## What's only tested
- **How a shortage is spread over the hours, who gets an odd watt-hour, and that jobs which tie keep
  the file's order.** A slow model, which deals out one watt-hour at a time, has to give the same
  allowances, starts and accounts, for generated villages of up to 30 hours, 12 meters and 60 jobs.
  Its requests stop at 12 Wh. For those of up to 12 kWh, a test checks that no hour goes short so
  that another can have more.
- **Reading the file,** on examples, on generated villages and for every span of the clock.
- **The tables, the CSV and the words of the warnings.** For generated villages, every cell and line
  is compared with the plan.
- **Exit codes.** 0 and 1 are tried on generated files, 2 on examples, and 3 on a full disk.
- **That planning ends without a panic,** on generated villages with figures of any size.
- **Large villages.** A script replays their printed plans against an exact battery. Planning a day
  for 5,000 meters takes about 0.1 s, and a week about 1 s. Time grows with at least the square of
  the forecast's length, so a year for 50 meters takes nearly 2 minutes.
- **Using the library from another project.** A script adds it to one, and runs the example above.

A `Village` whose lists don't match its forecast in length is checked at run time, and panics.
