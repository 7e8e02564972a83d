stet 56 sha384:658c0ceddce032c2ec93ad0d6c2df790ca35b82e3f3ce2910de0543e517042ed50e513aa28f6096ac7d51be6bb79e9c1

// The sites that the page may load from or send to. It checks each address against this as it runs (stet doc NEEDS, Pages).
limits site
  may connect to self

  // The rules, the opponent and the session that calls them may not ask how the view is turned.
  only site/src/aim, site/src/buttons, site/src/keys, site/src/lamp, site/src/new_game, site/src/pointer, site/src/stage may use site/src/turntable.stet

  // Nor may they ask a module that can.
  only site/src/buttons, site/src/keys, site/src/pointer, site/src/stage may use site/src/aim.stet
  only site/src/stage may use site/src/pointer.stet
  only site/src/buttons, site/src/stage may use site/src/lamp.stet, site/src/new_game.stet
  only site/src/app, site/src/stage may use site/src/buttons.stet, site/src/stage.stet
  only site/src/app, site/src/help may use site/src/keys.stet
  only site/src/app, site/src/buttons may use site/src/help.stet
  only site/src/app may use site/src/app.stet

  // Of the modules that see the view, only the controls may change the game.
  only site/src/aim, site/src/buttons, site/src/keys, site/src/new_game may use site/src/session.play, site/src/session.undo, site/src/session.start

ui site/
