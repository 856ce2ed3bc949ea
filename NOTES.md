# Notes

## Open questions
- SPEC.md gives no format for dumps or layouts, so both are invented here.
- Should one damaged dump stop its whole bank? It does, since leaving it out would move every later preset to another slot.
- Should a route move to a free slot when the target lacks its own? It doesn't, and is reported as lost.
- Should numbers be rescaled between units, as from 0..127 to 0..1023? They aren't, since SPEC.md speaks only of clipping.
- Should a preset be called changed if it has bits set that no field covers? It isn't, since they may be padding. So a parameter that the source's layout leaves out is lost with no warning.
- Should a neutral number keep its value when a route moves it? It doesn't. From `1..12 neutral 12` to `1..16 neutral 16` it's reported as `clipped 12 -> 16`, though 12 would have sounded the same.
- Should a route count as active when a `when` rules out the number that it moves? It does. So a silent route can be reported as lost, and one that falls silent in the target shows only as `deactivated` on that number.
- Should Ctrl-C during a save remove the draft? It doesn't, so a hidden file of the new bank's size stays beside the output until the next save to that name.

## What must always hold
1. A bank converted to its own model comes back byte for byte.
2. A preset is called unchanged only if every active parameter has an exact equivalent.
3. No payload byte has its top bit set.
4. A damaged dump is never migrated.
5. The target instrument is never sent a value that its layout doesn't allow.
6. A modulation route never ends up moving some other parameter.
7. The new bank is never left half written, and never overwrites an input.

## Other rules
- A value that its own layout doesn't allow is damage, even if the checksum is right and the parameter isn't active.
- A refusal names one damaged dump, though there may be more.
- A dump that's swapped for the one in the same slot of another bank, of the same model and length, isn't damage.
- Bits that no field covers are kept for the same model. For another model they're zero, and that isn't reported.
- Inactive parameters are converted too, so one may be clipped or substituted in a preset that's called unchanged.
- If a route moves a neutral number and the target's neutral value differs, that's reported as clipped.
- A route that loses its destination gets the neutral one, and its source and depth are converted as usual.
- A destination can't have a substitute, or name a part of a route.
- A layout's line, and so its comment, ends at LF, CR LF, CR or any other of Unicode's line breaks, including a form feed.
- Two layouts are refused if they differ but share an id, if a name is a number in one and a choice in the other, or if it's part of a route in only one.
- The new bank is saved before the report is printed. It replaces any file of that name, and can't go to a pipe, or to any device but /dev/null.
- In a printed name, a quote, a backslash and any byte that isn't printable ASCII appear as `\xNN`.
- If a bank's file changes in place while it's being read, the run ends with exit code 2. If only the report was left to do, the new bank has been saved, and part of the report may have been printed. A change that keeps both the file's size and its time isn't noticed unless it damages a dump, so the report may then not match the new bank.
