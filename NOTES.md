# Notes

## Open questions about the spec
- **What if even the essentials don't fit?** We still plan, since the operator needs a plan most on
  that night. The clinic comes first, and the plan says what is short. The cut is spread over the
  hours, so a 70 W freezer may be allowed 35 W all night, and never run. The alternative is full
  power for fewer hours.
- **What if the battery is under its reserve with nothing switched on,** because it starts there or
  its standing loss takes it there? We allow nothing that would leave it lower in such an hour than
  if it were idle, and the plan says so. That rules out earlier hours too, and sun that would have
  charged it. So a 90 W clinic gets nothing from 500 W of sun until the battery is back at its
  reserve, and nothing all night if the standing loss would pass the reserve at dawn. We could
  instead let essentials use the sun directly, or let the clinic go into the reserve.
- **Should a job leave today's sun to charge the battery for tonight?** It takes its sunniest hours,
  and sun counts as spare even if the battery needs it. So a 2 kWh job prefers 3,100 Wh this
  afternoon to 3,000 Wh tomorrow, though that takes nearly 2 kWh from the evening's extras and
  tomorrow would cost them nothing. The alternative is to prefer sun that would be spilled.
- **Should a cut in the basic allowance be a warning?** It isn't one. Every home can get nothing
  with exit code 0, and only the allowances and totals show it.
- **Should jobs be rearranged, or shared among meters?** They aren't. A job that could run at any
  time may take the only hour of a meter that was cut less, and among equals one meter's second job
  goes ahead of the next meter's first.
- **What about essentials after the forecast ends?** A plan can't see them, and would spend down to
  the reserve. So the operator can name a carry-over, which only essentials may use. It comes ahead
  of basic allowances, and it's 0 if she leaves it out.
- **Does the inverter's limit cover charging too?** We assume that the panels charge the battery
  directly, at any rate, and that all that customers use goes through the inverter.
- **May a job run on the battery when it has no sunny hour?** Only on what the extras leave. A job
  goes ahead of them if spare sun supplies at least half of its energy.

## Rules that must always hold
1. If the forecast is right, the allowances never take the battery below its reserve.
2. In no hour do the allowances add up to more than the inverter can carry.
3. Nobody's optional use costs anyone an essential one, however much later that is.
4. Every watt-hour is accounted for: it's delivered, lost, spilled or stored.
5. No job or extra costs a home any of its basic allowance.
6. A job runs whole and within its hours, or not at all.
7. Whoever was cut more in the last week gets a larger share of an hour's extras, apart from the odd
   watt-hour.

## Other rules
- An allowance is also a limit on power: 90 Wh means at most 90 W through that hour. Unused
  allowance doesn't roll over.
- The forecast counts energy as it would reach the meters. Sun that is used at once pays no loss.
- The standing loss comes out of the battery in every hour, until it's empty. Roundings go against
  the battery, and count as lost.
- Spare sun goes to the battery only until it's full. The rest is spilled, and pays no loss.
- Essentials and basic allowances are cut evenly, whoever was cut before. So an essential may get
  only part of its power in an hour.
- Jobs are tried in order of days cut, then fewest possible starts, then the file's order. One that
  is placed isn't moved to make room for another.
- A job takes the start at which spare sun supplies the most of it, then the one with the most sun
  to spare, then the earliest.
- Odd watt-hours go to the earliest hour, and to the meter that's listed first.
- A use or a job's window includes its `from` hour but not its `to`, may pass midnight, and repeats
  on each day of the forecast. Equal times are refused. Uses that overlap add up. If only one time
  is given, the other is midnight.
- A carry-over above the battery's capacity is accepted, and always gets a warning.
- Unknown fields are refused, and so are two meters whose names differ only in case or in spaces at
  the ends.
- A control character in a name is printed as U+FFFD in the tables and their warnings, and escaped
  on standard error. The CSV keeps names as they were given, even one that a spreadsheet would take
  for a formula.
- The program keeps no history. The operator supplies `days_cut` each day.
