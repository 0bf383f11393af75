stet 55 sha384:26ddffcae810c9e652173bd82c143449b901fbec22662ef3d37be99e9c436ea6b13803723d2f2c6d0cbd96cded67af8a

limits src/main.stet
  may read anything  // With any less, a link in the current folder couldn't be followed out of it.
  may edit $--dir, ., $TMPDIR, /tmp  // src/save_access.stet has to know these.

  // It only runs `sh -c`, which starts the editor, as it does for git. If just that were listed, it
  // would be denied whenever the current folder is above the shell.
  may run anything

  only src/editor may use programs
  only src/links may use system.any_path
