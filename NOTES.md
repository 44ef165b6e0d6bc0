# Notes

## Open questions about the spec
- Is a customer cut all at once? Here a customer can be cut in part, as if street by street, so that
  no more is cut than is missing.
- Can equipment be added in the middle of a year? Here it can't. Reserves and priorities can change
  at any time.

## Rules that must always hold
1. No energy appears or vanishes. In every step, what's generated and discharged equals what's used,
   stored, lost and spilled, in whole watt-hours.
2. I'm not cut while a customer of lower priority gets anything.
3. I'm not cut while power is spilled, stored or given to a job that could wait, or while the
   battery could help with charge that isn't kept for the first priority.
4. The operator can't peek. It acts on the forecast and the present alone.
5. The diesel gives nothing until it has warmed up.
6. A delayed job is never forgotten. By its deadline it's done, or what's missing is reported as cut.
7. Every blackout is in the report, with its cause.
