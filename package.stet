stet 55 sha384:26ddffcae810c9e652173bd82c143449b901fbec22662ef3d37be99e9c436ea6b13803723d2f2c6d0cbd96cded67af8a

// An index goes beside a mailbox that may be anywhere, and no narrower line can name that place.
limits src/main.stet
  may edit anything
  only src/store, src/draft may use files except files.read
