stet 56 sha384:658c0ceddce032c2ec93ad0d6c2df790ca35b82e3f3ce2910de0543e517042ed50e513aa28f6096ac7d51be6bb79e9c1

// The sites that the page may load from or send to. It checks each address against this as it runs (stet doc NEEDS, Pages).
limits site
  may connect to self

  // The cap is proved of the synthesizer, so no other module may make a sound of its own.
  only site/src/audio/output may use Media

  // Nor may anything load a recording, as an <audio> or Audio() would, and play it around the cap.
  nobody may use Dom.load, Network

  // No cue fires or changes by itself, so only the code for a finger's tap may click a button.
  only site/src/views/taps may use Navigation

ui site/
