stet 55 sha384:26ddffcae810c9e652173bd82c143449b901fbec22662ef3d37be99e9c436ea6b13803723d2f2c6d0cbd96cded67af8a

// All that this program may access. If its code needs more, stet check says what to add.
limits src/main.stet
  // This can't be narrowed to `args`. The runtime would then open each drive at the start, and check
  // each rename, on the one thread that all the drives share, so a hung drive would stop the rest.
  may edit anything
  only src/clearing, src/copying, src/load, src/locks, src/part, src/ready, src/report, src/source may use files except files.read

// A sandbox would have to open every drive before main starts, and a hung one would stop it there.
foreign src/page_cache trusted
