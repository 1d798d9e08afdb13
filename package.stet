stet 55 sha384:26ddffcae810c9e652173bd82c143449b901fbec22662ef3d37be99e9c436ea6b13803723d2f2c6d0cbd96cded67af8a

// All that this program may access. If its code needs more, stet check says what to add.
limits src/main.stet
  // Logs may be anywhere, and /proc's links to open files lead anywhere.
  may read anything
  may edit $--state
  // The operator's config names the remedies' commands. The only other program is readlink.
  may run anything
  only src/signals, src/commands, src/descriptor_names may use programs
  only src/remedy may use src/signals.send, src/commands.start
  only src/watched_service may use src/remedy.start
