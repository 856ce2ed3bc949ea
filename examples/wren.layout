# The first generation, whose memory was tight.
model Wren id 1 size 30
name at 0 length 10

choice osc1.wave         10:2    [saw square pulse triangle] default saw
number osc1.width        11:7    5..95 default 50 when osc1.wave is [pulse]
number osc1.pitch        10.2:6  -24..24 default 0
choice osc2.wave         12:2    [off saw square triangle] neutral off
number osc2.pitch        12.2:6  -24..24 default 0 when osc2.wave is [saw square triangle]
number noise.level       13:4    0..15 neutral 0
substitute osc1.wave supersaw -> saw
substitute osc1.wave sine -> triangle
substitute osc2.wave sine -> triangle

number filter.cutoff     14:14   big-endian 20..12000 default 12000  # Hz
number filter.resonance  16:7    0..100 default 0

number amp.attack        17:12   big-endian 0..4000 default 5  # ms
number amp.decay         19:12   big-endian 0..4000 default 300
number amp.sustain       21:7    0..100 default 100
number amp.release       22:12   big-endian 0..4000 default 200

number lfo.rate          24:8    1..200 default 50  # tenths of a Hz
choice chorus.mode       25:2    [off slow fast] neutral off
substitute chorus.mode ensemble -> fast

choice mod1.source       26:2    [off lfo envelope wheel] neutral off
choice mod1.destination  26.4:3  [off osc1.pitch osc1.width filter.cutoff noise.level] neutral off
number mod1.depth        27:7    -63..63 bias 64 neutral 0
route mod1

choice mod2.source       28:2    [off lfo envelope wheel] neutral off
choice mod2.destination  28.4:3  [off osc1.pitch osc1.width filter.cutoff noise.level] neutral off
number mod2.depth        29:7    -63..63 bias 64 neutral 0
route mod2

substitute mod1.source pressure -> wheel
substitute mod2.source pressure -> wheel
