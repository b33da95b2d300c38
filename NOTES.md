# Notes

## Open questions about the spec
- **Who is a colleague?** Nobody knows beforehand who will need a service, so anyone who can reach
  the server may sign up, read the inventory and object. Run it on an internal network.
- **Does a call to a paused service mean that someone needs it?** We take it so. Agents therefore
  have to leave health checks out of their reports.
- **Does a person approve a retirement?** No. It follows the last trial, and stays reversible.

## Rules that must always hold
1. Once I object to a service or claim it, its agent is told to run it at its next check-in, and at
   every one after that until my objection or claim is lifted.
2. Time when an agent was silent never counts as evidence of disuse.
3. Two services with a known caller in common are never on trial at the same time.
4. If I call a service that's switched off, it's switched on again at the check-in that reports it.
5. No service is retired until it has been observed, and has then passed every trial, each longer
   than the last, including the dates when rare use is likeliest.
6. Every retirement has a file of evidence, which never changes afterward.
