stet 56 sha384:658c0ceddce032c2ec93ad0d6c2df790ca35b82e3f3ce2910de0543e517042ed50e513aa28f6096ac7d51be6bb79e9c1

// The sites that the page may load from or send to. It checks each address against this as it runs (stet doc NEEDS, Pages).
limits site
  may connect to self

  // The rules charge her for each reading, and the debrief's picture uncovers the rest. Nothing else
  // may look under the water. Anything may draw its surface.
  only site/src/rules/, site/src/picture/currents may use site/src/rules/river.stet except site/src/rules/river.River.surface_speed, site/src/rules/river.nearest

ui site/
