# Notes

## Open questions
- **Does a rollback write log?** SPEC.md gives it only a time. So that time is kept free, however
  many rows were finished, and the rollback itself isn't rehearsed. An undo that writes as much log
  as the job did needs a rehearsal of its own.
- **What frees log space?** Here the log is kept until the slowest replica has applied it, and no
  longer. Space that a server holds for archiving or checkpoints has to be left out of the input.
- **How often may a plan be late, or leave a replica too far behind?** SPEC.md only rules out a full
  disk in every trial. Here 99% of nights have to go well, unless she asks for another share.

## Rules that must always hold
1. Rows finished plus rows remaining always equal my table's size.
2. The fast rehearsal gives the same answers as a plain run of one night at a time.
3. I'm never recommended a plan that filled the log disk in any trial.
4. The deadline for abandoning the job always leaves my stated rollback time.
5. A recommended plan finished by that deadline, with no replica too far behind, on as many nights
   as I asked for. If there is such a plan, I'm given one.
6. No checkpoint tells me to abandon a night that, in rehearsal, went on to finish.
