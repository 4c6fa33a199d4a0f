stet 56 sha384:658c0ceddce032c2ec93ad0d6c2df790ca35b82e3f3ce2910de0543e517042ed50e513aa28f6096ac7d51be6bb79e9c1

// The sites that the page may load from or send to. It checks each address against this as it runs (stet doc NEEDS, Pages).
limits site
  may connect to self
  // Only the synthesizer makes sound, and the claims in app.stet say what may reach it.
  only site/src/synth may use Media
  // The Speaker is its only way in, even if it gains other public functions.
  only site/src/synth may use site/src/synth.stet except site/src/synth.Speaker, site/src/synth.WebSpeaker
  // Every dialog is a Modal, which silences the piano.
  only site/src/modal may use dialog.Dialog, dialog.AlertDialog, dialog.Sheet, dialog.ConfirmDialog
  // Nothing proves a numbered house's best possible, so only the twelve, which are tested, may be one.
  only site/src/twelve may use site/src/level.Level.numbered

ui site/
