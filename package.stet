stet 56 sha384:658c0ceddce032c2ec93ad0d6c2df790ca35b82e3f3ce2910de0543e517042ed50e513aa28f6096ac7d51be6bb79e9c1

// The sites that the page may load from or send to. It checks each address against this as it runs (stet doc NEEDS, Pages).
limits site
  may connect to self

  // Changing the viewpoint never changes the motion. Other files can read the motion and work the
  // time controls, and can't call anything else there, such as a function that resets the sky.
  only site/src/state/motion may use site/src/state/motion.stet except site/src/state/motion.sky, site/src/state/motion.ticks, site/src/state/motion.day, site/src/state/motion.latest_day, site/src/state/motion.record, site/src/state/motion.speed, site/src/state/motion.is_playing, site/src/state/motion.is_backward, site/src/state/motion.destination, site/src/state/motion.refusal, site/src/state/motion.prefers_reduced_motion, site/src/state/motion.set_speed, site/src/state/motion.play_or_pause, site/src/state/motion.turn_around, site/src/state/motion.travel

  // Nor can the motion or the time controls learn the viewpoint. Of the page's files, they can use
  // only the rules and the motion.
  only site/src/app, site/src/views/, site/src/draw/ may use site/src/ except site/src/rules/, site/src/state/motion.stet
  only site/src/views/ may use site/src/state/observer.stet
  only site/src/app may use site/src/time_controls.stet

  // app.stet draws the time controls, so it can't read a value from views/ to pass to them.
  only site/src/views/ may use site/src/views/ except site/src/views/caption.Caption, site/src/views/caption.ViewOptions, site/src/views/controls.ModeControls, site/src/views/desk.Desk, site/src/views/stage.Stage

  // There's one sky, so no view can show or judge another.
  only site/src/state/motion may use site/src/rules/sky.Sky.new

  // A relationship is credited only by the recorded angles, so only the sky writes a record, and
  // only one file keeps a logbook.
  only site/src/rules/sky may use site/src/rules/record.Record.new, site/src/rules/record.Record.add
  only site/src/state/discoveries may use Storage, site/src/rules/logbook.Logbook.new, site/src/rules/logbook.Logbook.propose, site/src/rules/logbook.Logbook.erase, site/src/rules/logbook.Logbook.restore, site/src/rules/logbook.from_saved

ui site/
