# Notes

## Open questions about the spec
- **What if even the essentials don't fit?** We still plan, since the operator needs a plan most on
  that night. The clinic comes first, and the plan says what is short.
- **What if the battery is under its reserve with nothing switched on,** because it starts there or
  its standing loss takes it there? We allow nothing that would take it any lower in those hours,
  even for the clinic, and the plan says so.
- **What about essentials after the forecast ends?** A plan can't see them, and would spend down to
  the reserve. So the operator can name a carry-over, which only essentials may use.
- **Does the inverter's limit cover charging too?** We assume that the panels charge the battery
  directly, at any rate, and that all that customers use goes through the inverter.
- **May a job run on the battery when it has no sunny hour?** Only on what the extras leave. A job
  goes ahead of them if spare sun supplies at least half of its energy.

## Rules that must always hold
1. If the forecast is right, the allowances never take the battery below its reserve.
2. In no hour do the allowances add up to more than the inverter can carry.
3. Nobody's optional use costs anyone an essential one, however much later that is.
4. Every watt-hour is accounted for: it's delivered, lost, spilled or stored.
5. Every home gets its basic allowance before anyone gets a job or an extra.
6. A job runs whole and within its hours, or not at all.
7. Whoever was cut more in the last week gets a larger share of the rest.
