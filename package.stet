stet 55 sha384:26ddffcae810c9e652173bd82c143449b901fbec22662ef3d37be99e9c436ea6b13803723d2f2c6d0cbd96cded67af8a

// All that this program may access. If its code needs more, stet check says what to add.
limits src/main.stet
  may read anything
  // The labels go beside the mix, in any folder, and no narrower entry covers that. The claims in
  // src/main.stet say which files are changed.
  may edit anything
  only src/main, src/destination, src/saving may use files except files.read
  only src/main, src/destination, src/saving, src/sound_files, src/source may use files.read
