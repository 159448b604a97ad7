stet 56 sha384:658c0ceddce032c2ec93ad0d6c2df790ca35b82e3f3ce2910de0543e517042ed50e513aa28f6096ac7d51be6bb79e9c1

// The sites that the page may load from or send to. It checks each address against this as it runs (stet doc NEEDS, Pages).
limits site
  may connect to self

  // Until the ending, a page could learn the laws only by building them again from the works number,
  // or by playing ahead on a copy of the game.
  only site/src/century may use site/src/plumbing.Plumbing.new
  only site/src/session may use site/src/century.Century.play, site/src/century.replay

  // The laws are read only by the functions that the claims in site/src/app.stet name.
  only site/src/plumbing may use site/src/plumbing.stet except site/src/plumbing.Plumbing.new, site/src/plumbing.Plumbing.law, site/src/plumbing.Plumbing.signs_after, site/src/plumbing.Plumbing.signs_from

ui site/
