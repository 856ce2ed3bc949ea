# patchmig

Moves a bank of synthesizer presets from one model to another, and reports which sounds can't carry over unchanged. It unpacks the seven-bit dumps, relocates each field, translates choice codes and repacks the result, 64 presets at a time, with SIMD shuffles and lookups.

    stet build -o tmp/patchmig
    tmp/patchmig migrate examples/kestrel.syx --from examples/kestrel.layout --to examples/wren.layout -o tmp/wren.syx

```
1 "Fat Bass": unchanged
2 "PWM Pad": unchanged
3 "Trance": changed
  substituted  osc1.wave supersaw -> saw
  clipped      filter.cutoff 16000 -> 12000
  substituted  mod2.source pressure -> wheel
  clipped      mod2.depth -80 -> -63
4 "Cathedral Glass": changed
  renamed      "Cathedral"
  clipped      amp.release 9000 -> 4000
  dropped      reverb.room hall
  dropped      reverb.mix 60
  lost route   mod1 from wheel to reverb.mix: no such destination
4 presets from Kestrel to Wren: 2 unchanged, 2 changed
```

Leave out `-o` to get just the report, or add `-q` to print just the totals. To see every value in a bank:

    tmp/patchmig show tmp/wren.syx --layout examples/wren.layout

The exit code is 0 on success, even if sounds changed, 1 for a bank that's damaged or from another model, 2 for a bad command, layout or input path, and 3 if output couldn't be written.

## Speed

A bank is read a piece at a time, on up to eight cores, so its length doesn't affect the memory that's used. One that comes from a pipe is held whole. These times are for four cores with AVX-512, and include saving the new bank and syncing it. They're mostly those of the writing, and [bench/run.sh](bench/run.sh) measures them.

| Bank | With the report in a file | With `-q` |
|-|-|-|
| 2,000,000 presets of 400 parameters (928 MB), with a 2.2 GB report | 1.1 s, 13 MB | 0.37 s, 6 MB |
| 2,097,151 Kestrel presets (151 MB), with a 400 MB report | 0.18 s, 11 MB | 0.07 s, 5 MB |

## Layouts

A layout describes one model, and [examples/](examples) has two. `#` starts a comment, and a line can refer only to the lines above it.

| Line | Meaning |
|-|-|
| `model Wren id 1 size 30` | Comes first. The id is from 0 to 127, and an unpacked preset has up to 16,383 bytes. |
| `name at 0 length 10` | The bytes of a preset's name, padded with spaces. |
| `number NAME PLACE -24..24 default 0` | A number. It's two's complement if it can be negative, unless `bias 64` follows the range to say that it's stored with 64 added. |
| `choice NAME PLACE [saw square off=7] default saw` | A choice, of up to 8 bits. Codes count up from 0, or from the last `=`. |
| `substitute NAME supersaw -> saw` | The option to use for one that only other models have. |
| `route mod1` | Makes a modulation route of `mod1.source`, `mod1.destination` and `mod1.depth`. The destination is a choice with a neutral option, and its other options name the numbers that it can move. |

A PLACE is `BYTE:WIDTH` or `BYTE.BIT:WIDTH`, where bit 0 is the lowest. A field may run into the next byte, which is the high one unless `big-endian` follows the place.

A parameter is *active*, which means that it affects the sound, unless one of these holds:
- It has `neutral VALUE` in place of `default VALUE`, holds that value, and no active route moves it. A neutral value sounds as if the model didn't have the parameter.
- Its line ends with `when CHOICE is [OPTION …]`, and that's false, or the choice is itself ruled out by a `when`.
- It's part of a route, and another part isn't active.

## What the report says

Parameters, options and routes are matched by name, and a number has to be in the same unit in both layouts. A neutral value becomes the target's neutral value. A parameter that's active in neither model isn't reported.

| Word | What happened |
|-|-|
| clipped | A number became the nearest one in the target's range. |
| substituted | An option became the target's substitute for it, or else its default. |
| dropped, added | An active parameter is in only one of the models. An added one has its default. |
| deactivated, activated | A parameter is in both models, but is active in only one. |
| lost route | An active route isn't active in the target, and the line says why. |
| renamed | The name was cut to fit. |

## Dumps

A bank is a file of dumps, one for each preset. A dump has the model's id, its position in the bank, the packed preset and a CRC-32C. The frame is described at the top of [src/dump.stet](src/dump.stet), and the packing at the top of [src/septets.stet](src/septets.stet).

## What's proved and what's tested

A dump is *sound* if it has the right marks, header, length and checksum for its place in the bank, no top bit set between the marks, and only values that its layout allows.

These are proved of the vector code that the program runs, for any layouts and any bytes:

| Rule | Where it's claimed |
|-|-|
| A batch of dumps is accepted exactly when each is sound, and only an accepted batch is converted. | `Run.load`, `Migration.convert` |
| A bank that's opened is exactly as long as its dumps. The check of a whole bank, which comes before `show` and before a report with no `-o`, passes only if every one of them is sound. | `BankFile`, `BankFile.verify` |
| Each piece of the new bank has a sound dump for the target at each of its places. So no payload byte has its top bit set, and the target is sent only values that its layout allows. | `Worker.write_piece`, `is_migrated` |
| That dump comes from the one at the same place in the old bank. The name is cut or padded, a number becomes the nearest one in range, an option becomes its namesake, its substitute or the default, a neutral value stays neutral if the target has one, and an added parameter has its default. | `is_migration`, `becomes` |
| For the bank's own model, each new dump is the old one, byte for byte. | `is_migrated` |
| A preset is found to be unchanged exactly when it has the same name in both models, the same active parameters, and the same values in those. | `Changes.find`, `Changes.find_any`, `is_active` |
| If a route's destination names a parameter afterward, the same route named the same parameter before. | `no_route_is_redirected` |
| In a layout that's accepted, the fields are inside the preset and share no bit, each value has one code, and every default and substitute is a value. | `Layout` |
| The plain check of one frame accepts every intact one, refuses any other, and can't crash. Changing one byte of an intact dump never leaves it intact. | `dump.verify`, `one_wrong_byte_shows` |
| A save starts only after the output was found to be none of the inputs. A draft is renamed only after it's been filled and synced. | `write_results`, `draft.save` |

Where the proofs stop:
- **At the layout as it was read.** That a layout's text gives the places, codes and conditions that it says is only tested.
- **At the joining of the pieces.** `-o` and `-q` check the bank as they convert it, on several cores. It's proved that they ask for enough pieces, that a piece is accepted only if its dumps are sound, and that a save gives out each piece once and writes it at its place. That the cores between them did every piece is checked at the end of each run, and that these parts fit together is tested. A save through a link uses the report's queue instead, which is only proved to give out its pieces in order, and leaves the draft to Stet's library.
- **At the report's words.** The verdicts are proved. Printing them, the lines below them and the totals are only tested.
- **At the file.** What's proved about a bank's file supposes that it doesn't change while it's read. Noticing a change is only tested, and goes by the file's size and time.
- **At a crash.** Apart from the plain check of a frame, nothing is proved to be free of panics, or to finish.

Also only tested:
- A sound bank is accepted as a whole, a valid layout is accepted, and a refusal names the right dump and reason.
- The bits that no field covers are zero for another model.
- The output is never half written, under simulated crashes and disk faults, and a link to an input counts as that input.

The tests use hand-worked cases, a separate encoder, and a plain model of names and values. Every run compares the new bank and the whole report with that model's on 500 pairs of invented instruments, and on more that are generated. They have numbers of 1 to 16 bits with any range, choices of up to 256 options, and chains of conditions.
