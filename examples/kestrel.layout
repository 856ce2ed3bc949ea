# The second generation. It gained waves, a reverb and a third route, and lost the noise source.
model Kestrel id 2 size 48
name at 0 length 16

choice osc1.wave         16:3  [sine triangle saw square pulse supersaw] default saw
number osc1.width        17:7  1..99 default 50 when osc1.wave is [pulse]
number osc1.pitch        18:8  -48..48 default 0
choice osc2.wave         19:3  [sine triangle saw square off=7] neutral off
number osc2.pitch        20:8  -48..48 default 0 when osc2.wave is [sine triangle saw square]

choice filter.mode       21:2  [lowpass bandpass highpass] neutral lowpass
number filter.cutoff     22:15 20..20000 default 12000  # Hz
number filter.resonance  24:7  0..100 default 0

number amp.sustain       25:7  0..100 default 100
number amp.attack        26:15 0..30000 default 5  # ms
number amp.decay         28:15 0..30000 default 300
number amp.release       30:15 0..30000 default 200

number lfo.rate          32:10 1..1000 default 50  # tenths of a Hz
choice chorus.mode       34:2  [bypass ensemble slow fast] neutral bypass
choice reverb.room       35:2  [bypass plate hall] neutral bypass
number reverb.mix        36:7  0..100 default 30 when reverb.room is [plate hall]

choice mod1.source       40.4:4  [off wheel pressure velocity lfo envelope] neutral off
choice mod1.destination  40:4    [off filter.cutoff osc1.pitch osc1.width reverb.mix] neutral off
number mod1.depth        41:8    -100..100 neutral 0
route mod1

choice mod2.source       42.4:4  [off wheel pressure velocity lfo envelope] neutral off
choice mod2.destination  42:4    [off filter.cutoff osc1.pitch osc1.width reverb.mix] neutral off
number mod2.depth        43:8    -100..100 neutral 0
route mod2

choice mod3.source       44.4:4  [off wheel pressure velocity lfo envelope] neutral off
choice mod3.destination  44:4    [off filter.cutoff osc1.pitch osc1.width reverb.mix] neutral off
number mod3.depth        45:8    -100..100 neutral 0
route mod3
