# Notes

## Open questions
The spec leaves these open. Where one answer is safer, the package takes it.

- **Is text of exactly the minimum length searched for?** The spec says "above". It is searched for, which meets both readings.
- **Is a piece of a hidden value an echo?** No. Only whole values, spelled exactly, are searched for, along with the part that a mask covers. If "Ann Lee" is hidden, "Ann" and "ANN LEE" stay.
- **Is the name of an undescribed field hidden text?** Yes, since it may be data, such as an e-mail address that's used as a key. So an undescribed field named `status` also takes the word "status" out of free text, until the schema describes it.
- **What if a hidden value is spelled like one of the schema's field names?** The name stays, in the copy and in the report. It comes from the schema, and removing it would give the value away.

## Rules that must always hold
1. A field that the schema doesn't describe never reaches the copy.
2. No hidden text of the minimum length or more can be read verbatim in the copy.
3. When two labels apply, the stricter treatment wins, so adding a label never shows more.
4. The report never quotes a hidden value, and nor does an error.
5. A label that the audience has no rule for is never shown.
6. What the audience may see, and holds no echo, arrives unchanged.
