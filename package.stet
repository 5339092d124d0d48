stet 56 sha384:658c0ceddce032c2ec93ad0d6c2df790ca35b82e3f3ce2910de0543e517042ed50e513aa28f6096ac7d51be6bb79e9c1

// The sites that the page may load from or send to. It checks each address against this as it runs (stet doc NEEDS, Pages).
limits site
  may connect to self

  // The only Pack is the whole sample pack, so neighbors can't be taken from a filtered one.
  only site/src/pack/reading may use site/src/rules/sample_pack.stet
  only site/src/pack/pack may use site/src/pack/reading.stet

  // A real candidate's words can be saved in just one place, the shelf. A held form has none.
  only site/src/shelf, site/src/holding may use Storage

ui site/
