# Notes

## Open questions about the spec
- **Is lost time made up?** Not here. An order is for certain hours, so a late opening moves the
  openings below it but not the closing, and the missed water is reported as a shortfall.
- **Who uses it?** One water authority. Its manager comes from the settings and adds the operators,
  and everyone who is signed in sees everything.
- **Can a mistaken report be corrected?** No. That would alter an adjustment that has been made.

## What must always hold
1. Every unit that was released is delivered, lost, spilled or still traveling.
2. An order that would overfill a channel is refused with that channel's name, and no job asks for
   more than its channel can carry.
3. An adjustment that has been made is never altered or forgotten.
4. If every job is done on time and as asked, each wetland gets exactly what was ordered.
5. When a job is done late, the jobs below it wait for the water, and I'm told the shortfall.
6. No gate is left open without a job to close it.
7. A job has one operator at a time, only they can report it, and it's never taken off their list.
