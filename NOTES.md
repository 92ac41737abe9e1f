# Notes

## Open questions
SPEC.md is a short brief. These are the readings that were chosen.
- **Where do maps come from?** They are built in. The program reads no files and saves nothing.
- **Does a border work both ways?** No. The way back, if there is one, is another border with a
  rule of its own.
- **Can a border that swaps paper for felt be crossed in anything else?** No. Like the border that
  takes off burlap, it admits only the wrapper that it names, and so it refuses a bare gift.

## Rules that must always hold
1. Wrappers come off in exactly the reverse of the order they went on. A border looks at the
   outermost layer alone, and never disturbs what's under it.
2. My gift counts as delivered when it's at the right address with no layers left, and only then.
3. If I follow the hints from wherever my parcel is now, it's delivered, in as few crossings as
   possible, however deeply it's wrapped.
4. I'm told that no delivery exists only when none does, however long the detour would be.
5. A refused crossing changes nothing, and undo gives me back exactly the parcel that I had.
6. Every puzzle that I'm offered can be solved.
7. The layers that I'm shown at each stop are the ones on my parcel, in their order.
