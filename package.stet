stet 55 sha384:26ddffcae810c9e652173bd82c143449b901fbec22662ef3d37be99e9c436ea6b13803723d2f2c6d0cbd96cded67af8a

// All that this program may access. If its code needs more, stet check says what to add.
limits src/main.stet
  may read $1
  may edit $--out, continuous, $HOME/.local/state/rollcal, $LOCALAPPDATA/rollcal, $XDG_STATE_HOME/rollcal
  may run anything  // The pager is whatever PAGER names.
  only src/output may use programs
  // File names come from vendors, and src/output makes them safe for a terminal.
  only src/output may use io.print_error
  only src/output, src/line_input, src/main may use Console  // The line editor and --help draw too.
