# patchmig

Moves a bank of synthesizer presets from one model to another, and reports which sounds can't carry over unchanged. It unpacks the seven-bit dumps, relocates each field, translates choice codes and repacks the result, 64 presets at a time, with SIMD shuffles and lookups.

    stet build -o tmp/patchmig
    tmp/patchmig migrate examples/kestrel.syx --from examples/kestrel.layout --to examples/wren.layout -o tmp/wren.syx

```
1 "Fat Bass": unchanged
2 "PWM Pad": unchanged
3 "Trance": changed
  substituted  osc1.wave supersaw -> saw
  clipped      filter.cutoff 16000 -> 12000
  substituted  mod2.source pressure -> wheel
  clipped      mod2.depth -80 -> -63
4 "Cathedral Glass": changed
  renamed      "Cathedral"
  clipped      amp.release 9000 -> 4000
  dropped      reverb.room hall
  dropped      reverb.mix 60
  lost route   mod1 from wheel to reverb.mix: no such destination
4 presets from Kestrel to Wren: 2 unchanged, 2 changed
```

Leave out `-o` to get just the report, or add `-q` to print just the totals. To see every value in a bank:

    tmp/patchmig show tmp/wren.syx --layout examples/wren.layout

The exit code is 0 on success, even if sounds changed, 1 for a bank that's damaged or from another model, 2 for a bad command, layout or input path, and 3 if output couldn't be written.

## Speed

A bank is read a piece at a time, on up to eight cores, so its length doesn't affect the memory that's used. One that comes from a pipe is held whole. These times are for four cores with AVX-512, and include saving the new bank and syncing it. They're mostly those of the writing, and [bench/run.sh](bench/run.sh) measures them.

| Bank | With the report in a file | With `-q` |
|-|-|-|
| 2,000,000 presets of 400 parameters (928 MB), with a 2.2 GB report | 1.1 s, 13 MB | 0.37 s, 6 MB |
| 2,097,151 Kestrel presets (151 MB), with a 400 MB report | 0.18 s, 11 MB | 0.07 s, 5 MB |

## Layouts

A layout describes one model, and [examples/](examples) has two. `#` starts a comment, and a line can refer only to the lines above it.

| Line | Meaning |
|-|-|
| `model Wren id 1 size 30` | Comes first. The id is from 0 to 127, and an unpacked preset has up to 16,383 bytes. |
| `name at 0 length 10` | The bytes of a preset's name, padded with spaces. |
| `number NAME PLACE -24..24 default 0` | A number. It's two's complement if it can be negative, unless `bias 64` follows the range to say that it's stored with 64 added. |
| `choice NAME PLACE [saw square off=7] default saw` | A choice, of up to 8 bits. Codes count up from 0, or from the last `=`. |
| `substitute NAME supersaw -> saw` | The option to use for one that only other models have. |
| `route mod1` | Makes a modulation route of `mod1.source`, `mod1.destination` and `mod1.depth`. The destination is a choice with a neutral option, and its other options name the numbers that it can move. |

A PLACE is `BYTE:WIDTH` or `BYTE.BIT:WIDTH`, where bit 0 is the lowest. A field may run into the next byte, which is the high one unless `big-endian` follows the place.

A parameter is *active*, which means that it affects the sound, unless one of these holds:
- It has `neutral VALUE` in place of `default VALUE`, holds that value, and no active route moves it. A neutral value sounds as if the model didn't have the parameter.
- Its line ends with `when CHOICE is [OPTION …]`, and that's false, or the choice is itself ruled out by a `when`.
- It's part of a route, and another part isn't active.

## What the report says

Parameters, options and routes are matched by name, and a number has to be in the same unit in both layouts. A neutral value becomes the target's neutral value. A parameter that's active in neither model isn't reported.

| Word | What happened |
|-|-|
| clipped | A number became the nearest one in the target's range. |
| substituted | An option became the target's substitute for it, or else its default. |
| dropped, added | An active parameter is in only one of the models. An added one has its default. |
| deactivated, activated | A parameter is in both models, but is active in only one. |
| lost route | An active route does nothing in the target, and the line says why. |
| renamed | The name was cut to fit. |

## Dumps

A bank is a file of dumps, one for each preset. A dump has the model's id, its position in the bank, the packed preset and a CRC-32C. The frame is described at the top of [src/dump.stet](src/dump.stet), and the packing at the top of [src/septets.stet](src/septets.stet).

## What's proved and what's tested

Proved:
- The plain check of one dump's frame accepts every intact one, refuses any other, and can't crash. It reads a bank's first dump and words a refusal, and it's what the vector check is tested against.
- Changing one byte of an intact dump never leaves it intact.
- The arithmetic that clips one number gives the nearest value in the target's range, and tells exactly when that's a different value. The version for fields of up to eight bits gives the same answers. Reading a field as a number, and clipping a whole batch, are only tested.

Checked for every dump, as it's made: no payload byte has its top bit set.

Only tested, by hand-worked cases, a separate encoder, and a plain model run on invented instruments:
- A bank is accepted only if it's exactly its dumps, all present, in order and for the layout's model, each with the right marks, length and checksum, and no top bit set between the marks.
- Each dump that's made for the target has an intact frame, and is at its place in the file.
- A bank converted to its own model comes back byte for byte.
- A preset is called unchanged exactly when its name and its active values are the same in both models.
- The report has exactly the lines that it should, in order, whichever core wrote them.
- Packing, field positions and choice codes are right, and the target gets only values that its layout allows.
- A route never moves a different parameter than it did.
- Sound banks are accepted, and those with a value outside their layout aren't.
- The output is never half written, under simulated crashes and disk faults, and never replaces an input.
