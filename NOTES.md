# Notes

## Open questions
SPEC.md is a short brief, so these were decided here.

- **Which fields are a person's?** Each field's name begins with its owner, as in
  `ada/application.email`. Shared forms have an owner too, such as `desk`.
- **Is the person's name erased?** Values are. The names of owners and fields stay, as do the moments
  of each change and the record of what was copied where. So real people need ids such as `c1042`.
- **What is a tracked copy?** One that was made by `copy`, through any number of other fields. A
  value that someone types again by hand is a new value of the field that it's typed into.
- **Whose is a value that was copied from Ada's form to Bob's?** Erasing Ada removes both. Erasing Bob
  removes his copy, and what was copied from that, and leaves Ada's original.
- **Can an erased person come back?** Yes. What's written afterwards is new, and stays until the next
  erasure.
- **Can a transaction outlive its run?** No. One run has the store at a time, and its script
  interleaves any number of sessions. So an erasure knows of every open transaction.

## Rules that must always hold
1. Once an erasure is confirmed, no file of the store and no past moment holds the person's values
   or their tracked copies.
2. A transaction that read an erased value, or wrote to the person's fields, can't commit.
3. Every other field reads exactly as before, at every past moment.
4. An erasure that was cut short is finished before anyone reads the store again.
5. The receipt counts exactly what was removed, however often the erasure was cut short.
6. A confirmed commit is never lost, and no commit is ever half kept.
