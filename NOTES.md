# Notes

## Open questions
- SPEC.md gives no format for dumps or layouts, so both are invented here.
- Should one damaged dump stop its whole bank? It does, since leaving it out would move every later preset to another slot.

## What must always hold
1. A bank converted to its own model comes back byte for byte.
2. A preset is called unchanged only if every active parameter has an exact equivalent.
3. No payload byte has its top bit set.
4. A damaged dump is never migrated.
5. The target instrument is never sent a value that its layout doesn't allow.
6. A modulation route never ends up moving some other parameter.
7. The new bank is never left half written, and never overwrites an input.
