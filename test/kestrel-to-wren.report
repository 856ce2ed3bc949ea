1 "Fat Bass": unchanged
2 "PWM Pad": unchanged
3 "Trance": changed
  substituted  osc1.wave supersaw -> saw
  clipped      filter.cutoff 16000 -> 12000
  substituted  mod2.source pressure -> wheel
  clipped      mod2.depth -80 -> -63
4 "Cathedral Glass": changed
  renamed      "Cathedral"
  clipped      amp.release 9000 -> 4000
  dropped      reverb.room hall
  dropped      reverb.mix 60
  lost route   mod1 from wheel to reverb.mix: no such destination
4 presets from Kestrel to Wren: 2 unchanged, 2 changed
