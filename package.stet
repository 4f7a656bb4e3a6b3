stet 55 sha384:26ddffcae810c9e652173bd82c143449b901fbec22662ef3d37be99e9c436ea6b13803723d2f2c6d0cbd96cded67af8a

// All that this program may access. If its code needs more, stet check says what to add.
limits src/main.stet
  // With just $1, a link in $2 couldn't lead to the design. A claim in src/main.stet says that
  // nothing else is read.
  may read anything
  may edit $2
