Fat Bass: osc2.wave=square osc2.pitch=-12 filter.cutoff=800 filter.resonance=35 mod1.source=envelope mod1.destination=filter.cutoff mod1.depth=48
PWM Pad: osc1.wave=pulse amp.attack=900 amp.release=2500 chorus.mode=slow lfo.rate=4 reverb.mix=80 mod1.source=lfo mod1.destination=osc1.width mod1.depth=30
Trance: osc1.wave=supersaw filter.cutoff=16000 mod2.source=pressure mod2.destination=osc1.pitch mod2.depth=-80
Cathedral Glass: osc1.wave=triangle amp.release=9000 reverb.room=hall reverb.mix=60 mod1.source=wheel mod1.destination=reverb.mix mod1.depth=40
