stet 56 sha384:658c0ceddce032c2ec93ad0d6c2df790ca35b82e3f3ce2910de0543e517042ed50e513aa28f6096ac7d51be6bb79e9c1

// The sites that the page may load from or send to. It checks each address against this as it runs (stet doc NEEDS, Pages).
limits site
  may connect to self
  // The bird's folder is left off this line, so it can reach nothing but pictures and a moth's shape.
  only site/src/app, site/src/rules/, site/src/ui/, site/src/street/, site/src/paint/wings may use site/src/rules/, site/src/street/, site/src/ui/, site/src/paint/wings.stet
  // Nor can it read the saved season, or anything else outside the program.
  only site/src/app, site/src/ui/ may use ports

ui site/
